Catering quote for 44 adults and 13 children

WARNING: no main course for Theo (1 adult; vegan, nut-free)
Note: no dessert for Aunt June (1 adult; gluten-free)
Note: no dessert for Theo (1 adult; vegan, nut-free)

Course   Dish                 Portions  Per tray  Trays     Cost
starter  Squash soup             50.50        20      3  $180.00
main     Roast turkey            22.75        15      2  $330.00
main     Chestnut Wellington     26.75        12      3  $360.00
side     Mashed potatoes         49.50        20      3  $144.00
side     Green beans             51.50        20      3  $127.50
dessert  Pumpkin pie             48.50         8      7  $196.00

Staff and rentals  Count     Cost
Server, 5 h            3  $480.00
Place setting         57  $242.25
Table                  8  $112.00
Chafing dish           6   $54.00

Food                                  $1,337.50
Top-up to the $1,500.00 food minimum    $162.50
Staff                                   $480.00
Rentals                                 $408.25
Delivery                                 $75.00
Service at 18%                          $270.00
Tax at 8.875%                           $242.58
Total                                 $2,975.83

Room for more guests (any one row)  Adults  Limited by
no dietary needs                         7  Pumpkin pie
vegetarian                               7  Pumpkin pie
gluten-free                              7  Roast turkey
nut-free, vegan                          0  no main course
