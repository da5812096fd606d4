store,region,hours
Aberdeen,Scotland,Mon-Sun 07:00-22:00
Bath,South West,Mon-Sat 07:00-22:00; Sun 10:00-16:00
Birmingham,Midlands,24/7
Bristol,South West,Mon-Sat 06:00-24:00; Sun 10:00-16:00
Carlisle,North,Mon-Sat 07:00-22:00; Sun 10:00-16:00
Coventry,Midlands,Mon-Sat 07:00-22:00; Sun 10:00-16:00
Derby,Midlands,Mon-Sat 07:00-22:00; Sun 10:00-16:00
Dundee,Scotland,Mon-Sun 07:00-22:00
Durham,North,Mon-Sat 07:00-22:00; Sun 10:00-16:00
Edinburgh,Scotland,24/7
Exeter,South West,Mon-Sat 07:00-22:00; Sun 10:00-16:00
Glasgow,Scotland,Mon-Thu 07:00-23:00; Fri-Sat 07:00-02:00; Sun 08:00-22:00
Inverness,Scotland,Mon-Sat 08:00-20:00; 2027-01-04 closed
Leeds,North,Mon-Sat 06:00-24:00; Sun 10:00-16:00
Leicester,Midlands,Mon-Sat 07:00-22:00; Sun 10:00-16:00
Newcastle,North,Mon-Sat 06:00-24:00; Sun 10:00-16:00
Nottingham,Midlands,Mon-Sat 07:00-22:00; Sun 10:00-16:00
Plymouth,South West,Mon-Sat 07:00-22:00; Sun 10:00-16:00
Truro,South West,Mon-Sat 08:00-13:00 14:00-19:00
York,North,Mon-Sat 07:00-22:00; Sun 10:00-16:00
