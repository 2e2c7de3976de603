# A plate with two holes and a shoulder.
hold ±0.02
hold ±0.005 for bore

axis X from left
left to hole       20 ±0.1
hole to bore       30 ±0.05
bore to shoulder   15 +0.2 0

axis Y from base
base to hole       11.9..12.1
base to bore       12 ±0.1
hole to bore       0 ±0.03
