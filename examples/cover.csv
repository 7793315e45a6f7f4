name,population,first_cases,spread,admitted_percent,margin,cover_percent,cover_margin
mild,2000,3,0.9,5,0.25,,
seasonal,2000,2,1.4,5,,90,1
severe,2000,1,2.2,8,1,95,1
