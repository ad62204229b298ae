# Forty years on the boardwalk. The switch at home plate is pitted, and so is the cam that carries
# from the ones reel to the tens.
wear run switch 12-36
wear tens cam 20-38

reels 7
hit   500 single
hit  3000 double
hit  3800 out
hit  8000 single
hit 11000 homer
hit 14000 out
hit 16500 out
