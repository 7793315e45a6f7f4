name,population,first_cases,spread,admitted_percent,margin
city,1000000,10,1.5,5,5
village,60,1,1.8,25,0.5
