stage,target_kw
first,100
second,200
