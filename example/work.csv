reference,date,defect,scaffold,fund,amount
INV-311,2022-08-15,west-steps,,general,1350
