feeder,stage,protected
hospital,,yes
mill,first,no
school,first,no
farm,second,no
estate,second,no
