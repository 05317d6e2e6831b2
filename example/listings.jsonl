{"property":101,"agent":"Oak & Co","address":"4 Mill Lane","price":300000,"bedrooms":3,"x":500,"y":500,"kind":"terraced","features":["garden"]}
{"property":101,"agent":"Elm Homes","address":"4 Mill Lane","price":295000,"bedrooms":3,"x":500,"y":500,"kind":"terraced","features":["parking"]}
{"property":102,"agent":"Oak & Co","address":"18 Canal Row","price":180000,"bedrooms":2,"x":100,"y":900,"kind":"flat","features":["balcony","step_free"]}
{"property":103,"agent":"Elm Homes","address":"7 Orchard Way","price":312500,"bedrooms":3,"x":800,"y":200,"kind":"semi_detached","features":["garden","parking"]}
{"property":104,"agent":"Elm Homes","address":"The Old Forge","price":280000,"bedrooms":4,"x":1350,"y":500,"kind":"detached","features":["garden","chain_free"]}
{"property":105,"agent":"Oak & Co","address":"Hill Farm","price":650000,"bedrooms":5,"x":9000,"y":4000,"kind":"farmhouse","features":["garden","parking","paddock"]}
