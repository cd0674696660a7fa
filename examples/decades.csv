Decade,Class,Scholarships,Library
1970s,1975,12990,12670
1980s,1980,3000,1950
1970s,1976,3910,2020
