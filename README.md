# pulsar

A Stet package that counts a pulsar's turns over decades in 192-bit fixed point, and folds samples into a pulse profile.
