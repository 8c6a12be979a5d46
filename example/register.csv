date,event,record,name,born,guardian,admitted,same_as
1975-03-02,admitted,1,Manuel Ortega Ríos,1950-06-11,,,
1978-03-05,admitted,2,Rocío Vega Luna,1960-02-20,,,
1980-02-24,admitted,3,José Luis Peña Gil,1961-09-03,,,
1981-03-08,admitted,4,Carmen Ibáñez Soto,1963-12-08,,,
1983-02-20,admitted,5,Rafael Cano Mora,1958-04-15,,,
1985-12-31,lapsed,2,,,,,
1986-02-16,admitted,6,Inés Romero Díaz,1966-01-21,,,
1987-12-31,lapsed,4,,,,,
1988-02-21,admitted,7,Curro Bernal Rey,1965-07-30,,,
1990-03-04,readmitted,2,,,,,
1991-02-17,admitted,8,Lola Márquez Paz,1970-10-12,,,
1992-03-08,admitted,9,Carmen Ibañez,1963-12-08,,,
1993-05-10,corrected,7,,,,1982-02-21,
1994-11-02,duplicate,9,,,,,4
1995-03-05,admitted,10,Pablo Cano Vidal,1989-05-19,5,,
1995-03-05,admitted,11,Marta Ortega Sanz,1990-08-01,1,,
1995-10-17,died,1,,,,,
