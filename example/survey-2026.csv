survey,date,defect,description,priority,safety,cost,scaffolds,purposes
QI 2026,2026-05-18,pinnacle,Loose above the door,urgent,yes,16000,north-tower,stone
QI 2026,2026-05-18,louvres,Rotten belfry louvres,soon,no,6500,north-tower,bells
QI 2026,2026-05-19,rose-window,Bowed panels,soon,no,17000,south-transept,glass
QI 2026,2026-05-19,gable-cross,Rusting dowel,routine,no,2500,south-transept,stone
QI 2026,2026-05-19,parapet-gutter,Leaking into the aisle,urgent,no,7000,hoist;north-tower,roof
QI 2026,2026-05-19,clerestory-joints,Open joints,routine,no,12500,nave-clerestory,stone
