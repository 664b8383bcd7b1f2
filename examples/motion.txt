# A cart that's pushed from a rolling start
v = u + a*t
s = u*t + a*t^2/2
F = m*a
K = 0.5*m*v^2

assume m > 0
