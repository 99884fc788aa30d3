scaffold,description,cost
north-tower,Full scaffold to the north tower,"£48,000"
south-transept,Scaffold to the south transept gable,"£22,000"
nave-clerestory,Scaffold along the nave clerestory,"£31,000"
hoist,Mobile hoist for one week,"£3,500"
