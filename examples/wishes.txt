# The head table is settled.
Mia, Ana, Ben and Leo stay

Grandma sees the head table
Omar beside Nell
Priya beside Tess
Aunt Jo apart from Uncle Ray
Kim opposite Lars
Carl with Dee
