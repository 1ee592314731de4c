# Tables of four common schemes. Copy this file, and keep only the schemes that you have used,
# since each extra table makes more passages ambiguous.

# Harvard-Kyoto
[hk]
a = a
ā = A
i = i
ī = I
u = u
ū = U
ṛ = R
ṝ = RR
ḷ = lR
ḹ = lRR
e = e
ai = ai
o = o
au = au
k = k
kh = kh
g = g
gh = gh
ṅ = G
c = c
ch = ch
j = j
jh = jh
ñ = J
ṭ = T
ṭh = Th
ḍ = D
ḍh = Dh
ṇ = N
t = t
th = th
d = d
dh = dh
n = n
p = p
ph = ph
b = b
bh = bh
m = m
y = y
r = r
l = l
v = v
ś = z
ṣ = S
s = s
h = h
ṃ = M
ḥ = H
' = '
| = |
|| = ||
ḻ = L
m̐ = ~
break = _

# ITRANS
[itrans]
a = a
ā = A aa
i = i
ī = I ii
u = u
ū = U uu
ṛ = RRi R^i
ṝ = RRI R^I
ḷ = LLi L^i
ḹ = LLI L^I
e = e
ai = ai
o = o
au = au
k = k
kh = kh
g = g
gh = gh
ṅ = ~N N^
c = ch
ch = Ch chh
j = j
jh = jh
ñ = ~n JN
ṭ = T
ṭh = Th
ḍ = D
ḍh = Dh
ṇ = N
t = t
th = th
d = d
dh = dh
n = n
p = p
ph = ph
b = b
bh = bh
m = m
y = y
r = r
l = l
v = v w
ś = sh
ṣ = Sh shh
s = s
h = h
ṃ = M .n .m
ḥ = H
' = .a
| = |
|| = ||
ḻ = L
m̐ = .N
kṣ = x
jñ = GY
oṃ = OM AUM
break = _ .h

# Velthuis
[velthuis]
a = a
ā = aa
i = i
ī = ii
u = u
ū = uu
ṛ = .r
ṝ = .rr .R
ḷ = .l
ḹ = .ll .L
e = e
ai = ai
o = o
au = au
k = k
kh = kh
g = g
gh = gh
ṅ = "n
c = c
ch = ch
j = j
jh = jh
ñ = ~n
ṭ = .t
ṭh = .th
ḍ = .d
ḍh = .dh
ṇ = .n
t = t
th = th
d = d
dh = dh
n = n
p = p
ph = ph
b = b
bh = bh
m = m
y = y
r = r
l = l
v = v
ś = "s
ṣ = .s
s = s
h = h
ṃ = .m
ḥ = .h
' = .a
| = |
|| = ||
ḻ = L
m̐ = /
break = {}

# The Sanskrit Library's phonetic scheme
[slp1]
a = a
ā = A
i = i
ī = I
u = u
ū = U
ṛ = f
ṝ = F
ḷ = x
ḹ = X
e = e
ai = E
o = o
au = O
k = k
kh = K
g = g
gh = G
ṅ = N
c = c
ch = C
j = j
jh = J
ñ = Y
ṭ = w
ṭh = W
ḍ = q
ḍh = Q
ṇ = R
t = t
th = T
d = d
dh = D
n = n
p = p
ph = P
b = b
bh = B
m = m
y = y
r = r
l = l
v = v
ś = S
ṣ = z
s = s
h = h
ṃ = M
ḥ = H
' = '
| = .
|| = ..
ḻ = L
ḻh = |
m̐ = ~
ẖ = Z
ḫ = V
