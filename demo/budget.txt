14400 home/rent
1900 home/bills/heating
960 home/bills/electricity
420 home/bills/water
480 home/bills/internet
650 home/repairs
3 home/light bulbs
4 home/spare key
5200 food/groceries
1500 food/eating out
610 food/coffee
1300 travel/train pass
240 travel/bicycle
1100 travel/holiday/flights
1450 travel/holiday/hotel
2 travel/holiday/postcards
1 travel/holiday/stamps
4800 savings/pension
1800 savings/rainy day
380 fun/concerts
260 fun/books
150 fun/cinema
