Paid,department,purpose,amount
2024-01-31,Safety/Police,Staff/Salaries,"5,000.00"
2024-06-30,Safety/Fire,Staff/Overtime,200.00
2024-07-01,Safety/Fire,Staff/Overtime,100.00
2024-02-29,Culture/Festival,Goods,400.00
2024-12,Works,Goods/Fuel,150.00
2025-01-01,Safety/Police,Staff/Salaries,"5,000.00"
2025-06-30,Safety/Fire,Staff/Overtime,700.00
2025-07,Safety/Fire,Staff/Overtime,500.00
2025-06-02,Safety,Goods,30.00
2025-03-10,Works,Goods/Fuel,180.00
2025-03-28,Works,Goods/Fuel,(60.00)
2023-11-15,Works,Capital,900.00
