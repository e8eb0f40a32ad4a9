# A made-up mathematics exam, for a class whose pupils spent last year in different places.

topics: fractions, equations, quadratics, functions
topics: triangles, circles, vectors

# The chance of a right answer. A question may give its own, as the multiple-choice ones do.
rates: taught 80%; untaught 5%

question A1: marks 1; needs fractions; untaught 25%
question A2: marks 1; needs fractions; untaught 25%
question A3: marks 1; needs equations; untaught 25%
question A4: marks 1; needs equations; untaught 25%
question A5: marks 1; needs quadratics; untaught 25%
question A6: marks 1; needs functions; untaught 25%
question A7: marks 1; needs triangles; untaught 25%
question A8: marks 1; needs triangles; untaught 25%
question A9: marks 1; needs circles; untaught 25%
question A10: marks 1; needs vectors; untaught 25%

question B1: marks 2; pool algebra; needs fractions
question B2: marks 2; pool algebra; needs equations
question B3: marks 2; pool algebra; needs fractions, equations
question B4: marks 2; pool algebra; needs equations, quadratics
question B5: marks 2; pool algebra; needs equations, functions
question B6: marks 2; pool algebra; needs quadratics, functions; taught 65%

question C1: marks 2; pool geometry; needs triangles
question C2: marks 2; pool geometry; needs triangles, fractions
question C3: marks 2; pool geometry; needs circles
question C4: marks 2; pool geometry; needs triangles, circles; taught 65%
question C5: marks 2; pool geometry; needs vectors

group Stayed: pupils 12; covered fractions, equations, quadratics, functions, triangles, circles, vectors
group Abroad: pupils 7; covered fractions, equations, quadratics, functions
group Online: pupils 6; covered fractions, equations, triangles
group Moved twice: pupils 3; covered fractions, triangles, circles

plan No choice: pass 50%
  section: marks 1; draw 4
  section: marks 2; from algebra; draw 2
  section: marks 2; from geometry; draw 2

plan Choice by part: pass 50%
  section: marks 1; draw 4
  section: marks 2; from algebra; draw 3; answer 2
  section: marks 2; from geometry; draw 3; answer 2

plan Free choice: pass 50%
  section: marks 1; draw 4
  section: marks 2; draw 6; answer 4
