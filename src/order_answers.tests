import ./helpers { mesh }

expect refusal(:too_dear(100, -4)) == "That costs $100, and the company has -$4.\n"

expect confirmation(:hire(:foxley, 1), mesh(0, 1), mesh(0, 2))
  == "Foxley now has 2 operators, for 10 calls at once.\n"
