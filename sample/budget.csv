department,purpose,amount,note
Safety,Services/Consulting,85000.00,Review of emergency dispatch
Safety/Police/Patrol,Staff/Salaries,4200000.00,
Safety/Police/Patrol,Staff/Overtime,910450.25,
Safety/Police/Patrol,Goods/Fuel,188020.40,
Safety/Police/Investigations,Staff/Salaries,1350000.00,
Safety/Police/Investigations,Staff/Overtime,120300.00,
Safety/Police,Staff/Training,64000.00,
Safety/Fire,Staff/Salaries,2900000.00,
Safety/Fire,Staff/Overtime,640775.10,
Safety/Fire,Staff/Overtime,-215000.00,State refund for wildfire crews
Safety/Fire,Capital/Vehicles,780000.00,Ladder truck
Safety/Fire,Goods/Fuel,71900.35,
Safety/Animal control,Staff/Salaries,210000.00,
Safety/Animal control,Goods/Fuel,9100.00,
Works/Streets,Capital/Paving,3600000.00,
Works/Streets,Capital/Paving,-140000.00,Contractor's penalty
Works/Streets,Staff/Salaries,880000.00,
Works/Streets,Goods/Road salt,240600.80,
Works/Water,Capital/Mains,1950000.00,
Works/Water,Staff/Salaries,760000.00,
Works/Water,Services/Electricity,415220.19,
Works/Fleet,Goods/Fuel,-96000.00,Fuel tax rebate
Works,Staff/Salaries,195000.00,Director's office
Culture/Libraries,Staff/Salaries,690000.00,
Culture/Libraries,Goods/Books,152340.66,
Culture/Parks,Staff/Salaries,540000.00,
Culture/Parks,Goods/Fuel,22480.00,
Culture/Parks,Goods,13000.00,Not itemized
Finance,Staff/Salaries,480000.00,
Finance,Services/Audit,95000.00,
/,Services/Insurance,330000.00,Citywide
