# A made-up board election with sixty ballots, for three seats.
candidates: Ada, Bjarne, Chen, Dalia, Emeka, Farah, Grace
Grace > Dalia > Ada
Farah > Dalia > Grace > Emeka
Farah > Emeka
Chen > Grace > Ada > Farah
Chen > Ada > Emeka
Ada > Grace > Dalia
Emeka > Grace > Ada
Bjarne > Dalia
Dalia > Chen
Ada > Dalia > Farah > Bjarne
Dalia > Farah
Bjarne > Grace > Ada
Chen > Dalia > Bjarne > Grace
Ada > Farah
Grace > Bjarne
Ada > Grace
Farah > Chen > Bjarne
Ada > Farah > Grace
Ada > Dalia > Farah
Dalia > Emeka
Grace > Farah
Ada > Dalia > Bjarne
Bjarne > Farah > Ada > Chen
Farah > Bjarne > Ada > Emeka
Bjarne > Ada
Grace > Bjarne > Ada
Grace > Ada > Emeka > Chen
Ada > Chen > Bjarne
Emeka > Ada
Ada > Emeka > Grace
Emeka > Ada > Farah > Bjarne
Emeka > Dalia > Chen > Ada
Emeka > Ada > Dalia > Farah
Chen > Ada > Bjarne
Dalia > Ada > Emeka > Farah
Ada > Chen > Grace
Chen > Ada > Bjarne
Grace > Ada
Ada > Dalia
Chen > Grace > Bjarne
Dalia > Ada > Bjarne > Chen
Grace > Farah > Bjarne > Chen
Ada > Grace > Farah
Emeka > Farah > Grace
Farah > Grace
Dalia > Emeka > Ada > Chen
Ada > Bjarne
Emeka > Chen
Dalia > Emeka
Ada > Emeka > Chen
Chen > Ada > Emeka
Farah > Ada
Bjarne > Ada
Bjarne > Chen > Grace > Farah
Emeka > Chen
Dalia > Farah > Grace > Ada
Grace > Chen > Emeka
Emeka > Grace > Chen
Ada > Dalia
Bjarne > Grace > Ada > Farah
