# A made-up district under a Tokyo station, on a Saturday afternoon.
#
#    A1               A2                 A3
#    |                |                  |
#    north-west ----- north ------------ north-east
#    |                |                  |
#    gates ---------- plaza ------------ east --- B1
#    |                |                  |
#    south-west ----- south --(works)--- south-east
#    |                                   |
#    C1                                  C2

step 5
walking corridor speed=1.0 density=1.5
walking stairs speed=0.45 density=2.0

exit A1
exit A2
exit A3
exit B1
exit C1
exit C2

area gates people=900
area plaza people=650
junction north-west
junction north
junction north-east
junction east
junction south-west
junction south
junction south-east

corridor north-1 north-west north length=70 width=6
corridor north-2 north north-east length=90 width=6
corridor main-1 gates plaza length=70 width=10
corridor main-2 plaza east length=90 width=8
corridor south-1 south-west south length=70 width=4
corridor south-2 south south-east length=90 width=4 closed  # building works
corridor west-1 north-west gates length=45 width=5
corridor west-2 gates south-west length=50 width=4
corridor middle-1 north plaza length=45 width=5
corridor middle-2 plaza south length=50 width=4
corridor east-1 north-east east length=45 width=4
corridor east-2 east south-east length=50 width=3

stairs A1 north-west A1 length=18 width=3
stairs A2 north A2 length=16 width=1.8
stairs A3 north-east A3 length=22 width=4
stairs B1 east B1 length=14 width=2.4
stairs C1 south-west C1 length=20 width=2
stairs C2 south-east C2 length=24 width=5 speed=0.35  # steep

area ramen-street people=420
corridor ramen-north ramen-street north length=20 width=2.5
corridor ramen-plaza ramen-street plaza length=25 width=2
area food-hall people=560
corridor food-south food-hall south length=15 width=3
corridor food-plaza food-hall plaza length=30 width=2
area fashion-lane people=380
corridor fashion-north fashion-lane north-east length=25 width=3
corridor fashion-east fashion-lane east length=20 width=2
area souvenirs people=240
corridor souvenirs-door souvenirs north-west length=10 width=2
area 書店 people=130
corridor 書店-door 書店 south-east length=10 width=1.6
area cellar-bar people=90
stairs bar-steps cellar-bar south-west length=8 width=1 one-way
area works-store people=6
corridor store-door works-store south length=5 width=1 closed
