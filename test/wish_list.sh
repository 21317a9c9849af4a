# A keeper for other scripts to play. Each month this keeper tries every job on a wish list, and the
# jobs that the shed can't supply yet are refused.
slabs='q6 r5 s4 t3 u2 f2 g3 h4 i5 j6 q8 r9 s10 q5 l10 k11 e13 f13 g13 h13 i13 h8 i9 i10 i11 s11
  r12 q13 n13 o13 p13'
hedges='a6 a8 y6 s6 n9 o6 j9 l12 n11 l13 j10 p6'
benches='n12 n14 u1 l14 w1'
beds='c6 d6 e6 f6 u8 v8 w8 x8 y8 c8 d8 e8 f8 u6 v6 w6 t6 t8 b6 b8'

# Prints the orders for so many months.
follow_wish_list() {
  for _ in $(seq "$1"); do
    printf 'pave %s\n' $slabs
    printf 'hedge %s\n' $hedges
    printf 'bench %s\n' $benches
    printf 'bed %s\n' $beds
    echo next
  done
}

# Reads a whole game, and prints the competition's marks and its medal.
final_marks() {
  grep -A 5 'THE GARDEN COMPETITION' | sed -E '1d; s|^ +([A-Za-z]+) +([0-9]+)/.*|\1 \2|'
}
