survey,date,defect,description,priority,safety,cost,scaffolds,purposes
QI 2021,2021-05-10,pinnacle,Cracked pinnacle,soon,yes,9000,north-tower,stone
QI 2021,2021-05-10,louvres,Rotten belfry louvres,routine,no,4000,north-tower,bells
QI 2021,2021-05-11,rose-window,Bowed panels,routine,no,14000,south-transept,glass
QI 2021,2021-05-11,parapet-gutter,Split lead,soon,no,3000,hoist;north-tower,roof
QI 2021,2021-05-11,clerestory-joints,Open joints,routine,no,11000,nave-clerestory,stone
QI 2021,2021-05-12,west-steps,Rocking step,soon,yes,1200,,stone
QI 2021,2021-05-12,crypt-drain,Slow drain,routine,no,2000,,
