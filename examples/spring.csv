charity,budget,design,bookkeeping,carpentry
hours,,40,30,20
Food Bank,100,2,6,3
Youth Theatre,60,5,1,8
Animal Shelter,80,1,0,9
Literacy Project,60,7,4,0
