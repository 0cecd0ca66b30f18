feeder,summer,winter
hospital,500,600
mill,70,80
school,45,50
farm,52,55
estate,128,122
