# Foods that contain only themselves, and then those that are bought.
plain: milk, tree nuts, wheat, rice, basil, seeds, kale
ingredient parmesan: milk
ingredient pine nuts: tree nuts
ingredient pasta: wheat

sauce pesto: 60 g basil, 40 g pine nuts or 50 g seeds, 30 g parmesan or nothing; makes 130 g
main pesto bowl: 400 g pasta or 300 g rice, 120 g pesto; makes 4 portions
side greens: 500 g kale, 1 each stock cube or nothing; makes 6 portions

have: 150 g pasta, 1 kg kale
packs: 500 g pasta

household Okafor
diner Ada: allergic to tree nuts, milk; dislikes rice
diner Ben: eats anything
