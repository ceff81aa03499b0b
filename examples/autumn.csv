charity,budget,design
hours,,12
Hospice,14,1
City Farm,13,1
Library,2,1
Zoo,1,1
