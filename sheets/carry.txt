# The contact that carries into the tens reel is worn.
wear tens cam 40
reels 9
hit 0 homer
