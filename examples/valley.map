# A small county. Lengths are in metres, and priority 1 is plowed first.
salt 80  # kg for each km of lane

#    name      from     to       length priority
road Highway1  Yard     Mill     1800   1  wide
road Highway2  Mill     Hospital 1200   1  wide
road Bridge    Mill     Square    600   1
road Market    Square   Church    400   2  one-way
road Chapel    Church   School    500   2  one-way
road Library   School   Square    450   2  one-way
road Ridge     Hospital School   2100   2
road Quarry    Yard     Farm     2600   3
road Orchard   Farm     Church   1500   3
road Pond      Farm     Cabins    900   3

depot Yard

#     name  kg of salt when full
truck Ada   600
truck Bo    600
truck Cy    350
