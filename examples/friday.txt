# Foods that contain only themselves.
plain: milk, egg, wheat, soy, sesame, fish, tree nuts
plain: basil, garlic, lemon, olive oil, sunflower seeds, rice, chicken
plain: mushrooms, lettuce, green beans, ginger, salt

# Bought ingredients, with what their labels say.
ingredient parmesan: milk, salt
ingredient butter: milk
ingredient pasta: wheat, egg
ingredient rice pasta: rice
ingredient pine nuts: tree nuts
ingredient soy sauce: soy, wheat, salt
ingredient anchovies: fish, salt
ingredient stock cube

sauce pesto: basil, garlic, olive oil, pine nuts or sunflower seeds, parmesan or nothing
sauce mayonnaise: egg, olive oil, lemon
sauce caesar dressing: mayonnaise, anchovies or nothing, parmesan

main pesto pasta: pasta or rice pasta, pesto
main mushroom risotto: rice, mushrooms, stock cube, butter or olive oil
main ginger chicken: chicken, ginger, soy sauce, sesame or nothing, rice

side caesar salad: lettuce, caesar dressing
side green beans with garlic: green beans, garlic, butter or olive oil

household Okafor
diner Ada: allergic to tree nuts, wheat
diner Ben: dislikes mushrooms
diner Chi: allergic to milk; dislikes chicken

household Lind
diner Dag: dislikes basil, mushrooms
diner Eva: allergic to egg; dislikes garlic
