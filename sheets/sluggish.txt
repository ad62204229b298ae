# The contacts are clean, but old grease has slowed the ones reel. It can count one run, and is
# still moving when the next comes home right behind it.
part ones 45 280

hit    0 single
hit 2500 single
hit 5000 single
hit 7500 homer
