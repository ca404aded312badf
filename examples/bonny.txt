# An invented spill of light crude off Bonny. The figures are only an illustration.
spill    amount=4000..6000bbl
oil      viscosity=5..9cSt distilled=22..28% max_water=55..75%
weather  wind=4..14kn waves=0.3..1.4m temperature=26..30C
