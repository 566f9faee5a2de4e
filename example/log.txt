2026-11-09 checkout cup-final to dev for sport
2026-11-27 return cup-final/picture
2026-12-14 checkout great-flood to cat for news
2026-12-14 checkout moon-landing to ann for news
2026-12-18 checkout jazz-hour to bob for arts
2026-12-21 handover moon-landing/2,3 from ann to bob
2026-12-22 confirm moon-landing/2 by bob for arts
2026-12-28 renew moon-landing
2027-01-04 recall moon-landing
2027-01-05 renew moon-landing
2027-01-05 return moon-landing/1
2027-01-06 reserve great-flood by eve for arts
2027-01-07 checkout coronation to eve for sport
2027-01-07 checkout election to cat for news
