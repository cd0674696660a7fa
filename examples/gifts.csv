Class,Scholarships,Library,Athletics
1975,"12,400.00","3,350.25","1,450.00"
1990,"8,425.50",,"2,000.00"
2005,"4,380.00",460.75,310.00
