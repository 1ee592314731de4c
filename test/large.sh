#!/bin/sh
# Runs the built program, $PROGRAM, on twenty years of notes, and on shapes that could make it slow.
set -eu
examples=$(dirname "$0")/../examples

convert() { "$PROGRAM" --tables "$examples/schemes.txt" "$@"; }
repeat() { yes "$2" | head -n "$1"; }

# 200,000 passages in 11 MB.
repeat 100000 'By 6.1.77 {{slp1: iko yaRaci}} and {{hk: vRddhir Adaic 1.1.1}}, which the Kasika glosses at some length.' > notes
convert --to deva notes > report
grep -qx 'notes: 200000 converted, 0 unchanged, 0 left for you' report
convert --to iast notes > report
repeat 100000 'By 6.1.77 {{iast: iko yaṇaci}} and {{iast: vṛddhir ādaic 1.1.1}}, which the Kasika glosses at some length.' |
  cmp - notes
convert --to iast --no-labels notes > report
repeat 100000 'By 6.1.77 {{iko yaṇaci}} and {{vṛddhir ādaic 1.1.1}}, which the Kasika glosses at some length.' |
  cmp - notes

# One passage of 2 MB, with a number on each line.
{ printf '{{'; repeat 100000 'vfdDir AdEc 1.1.1 ..'; printf '}}'; } > long
convert --to deva long > report
{ printf '{{deva: '; repeat 100000 'वृद्धिर् आदैच् 1.1.1 ॥'; printf '}}'; } | cmp - long
convert --to deva --no-labels long > report
{ printf '{{'; repeat 100000 'वृद्धिर् आदैच् 1.1.1 ॥'; printf '}}'; } | cmp - long

# Opening marks that are never closed.
repeat 200000 '{{a' | tr -d '\n' > unclosed
code=0
convert --to deva unclosed > report || code=$?
test "$code" = 1
grep -qx 'unclosed: 0 converted, 0 unchanged, 200000 left for you' report

# One passage of 2 MB with CR line ends, where SLP1 doubts every line and only fails at the end.
{ printf '{{'; repeat 100000 'k.r.s.na 1.1.1 iti' | tr '\n' '\r'; printf '"siva}}'; } > dotted
convert --to iast dotted > report
{ printf '{{iast: '; repeat 100000 'kṛṣṇa 1.1.1 iti' | tr '\n' '\r'; printf 'śiva}}'; } | cmp - dotted

# The whole round on 100,000 spellings, each typed twice, under as many headings.
seq 100000 | sed 's/.*/{{from: hk slp1}} {{guNa &}} {{from:}} {{ guNa  & }}/' > mixed
code=0
convert --to deva --questions mixed > questions || code=$?
test "$code" = 1
seq 100000 | sed 's/.*/{{?: guNa &}} 2 left, first at mixed:&/' > expected
grep -F '{{' questions | cmp - expected
sed 's/{{?:/{{hk:/' questions > decided
convert --to deva --decisions decided mixed > report
seq 100000 | sed 's/.*/{{from: hk slp1}} {{deva: गुण &}} {{from:}} {{deva: गुण  & }}/' | cmp - mixed

# One heading of 100,000 names, over as many passages.
{ printf '{{from:\n'; repeat 100000 'hk,'; printf '}}\n'; repeat 100000 '{{ziva}}'; } > headed
convert --to deva headed > report
grep -qx 'headed: 100000 converted, 0 unchanged, 0 left for you' report

# One passage of 3 MB after a mark that ends with a letter, with a bar and a prolonged vowel on each line.
{ printf '%s' '{\dn slp1: '; repeat 100000 'mI|uze devadatta3. 8.2.84.'; printf '}'; } > vedic
convert --to deva --no-labels --open '{\dn' --close '}' vedic > report
{ printf '%s' '{\dn '; repeat 100000 'मीळ्हुषे देवदत्त3। 8.2.84.'; printf '}'; } | cmp - vedic

# 100,000 mistyped headings of each kind, and as many mistyped labels.
repeat 100000 '{{from hk}} {{ca}} {{from:}} {{hk ca}} {{form: hk}} {{ca}} {{from:}} {{form: hk} {{ca}}' > mistyped
code=0
convert --to deva mistyped > report || code=$?
test "$code" = 1
grep -qx 'mistyped: 0 converted, 0 unchanged, 700000 left for you' report
