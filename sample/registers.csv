ada,oakfield,/\/\/\/\NN########NN/\/\####/\/\/\/\/\
ben,riverside,/\/\/#/\NN####/\/\N#NN/\/###/\/\/#L\/\
cleo,oakfield,/\/\/\/\/\########/\NNNN####NN--NNNNNN
dev,riverside,/\/\/#----####N--\/#/\/\/###/\/\/#/\/\
eli,riverside,/\II/#/\/\####/\/\/#/\/\O###OOOO/#/\/\
