name,population,first_cases,spread,admitted_percent,margin,cover_percent,cover_margin
town,20000,1,1.35,50,0.01,50,10
