# Why no answer reaches its ceiling
This is the argument behind src/ceiling.stet. It's on paper, and Stet's prover hasn't checked it.

Let u = x + y√N be the least solution, so that N·y² < x² < u², and a ceiling on u² holds whether or
not the answer counts the king. Dirichlet's class number formula is

    ln u = 2√N · L / h

where h is the number of proper classes of primitive forms of discriminant 4N, and L is L(1, χ) for
the Kronecker symbol χ of 4N. The ceiling is 2 log₁₀ u, with h too small and L too large.

## h from below
The number of genera divides h (Gauss). If N has r different odd primes, there are 2^(r-1) genera if
N ≡ 1 mod 4, 2^(r+1) if 8 divides N, and 2^r otherwise. Any primes that go uncounted only make the
ceiling higher.

## L from above
Write N = f²·n with n squarefree. Let K be the field of √n, with discriminant q and character ψ. Then

    L = L(1, ψ) · ∏ (1 - ψ(p)/p), over the primes p that divide 2f.

**A sum with no negative terms.** Z(s) = (√q/π)^s · Γ(s/2)² · ζ_K(s) is unchanged when s becomes
1 - s, and its residue at 1 is √q·L(1, ψ). So (2s - 1)·Z(s) integrates to 0 along Re s = ½, and

    √q · L(1, ψ) = (1/2πi) ∫ (2s - 1)·Z(s) ds, along Re s = 2.

Term by term, that's a sum over K's primitive ideals. Each adds a positive multiple of the integral
of Φ(2·norm/√q · cosh v) over all v, where Φ(t) = Σ (2πj²t - 1)·exp(-πj²t) for j = 1, 2, …. Φ is
positive: for t > 1/2π each term is, and below that Poisson's summation puts it close to ½.

**Assume the worst of unknown primes.** A prime has the most primitive ideals above each of its powers
when ψ(p) = 1. So the sum can only grow if we take ψ(p) = 1 for every odd prime outside a set S where
it's known to be -1. That replaces ζ_K(s) with ζ(s)²·G(s), where G(s) is the product over S of
(1 - p^-s) / (1 + p^-s), times a factor for the prime 2.

**Move the integral to Re s = ½.** The double pole at 1 gives the main term, and what's left is the
error term. With the factor 1 - ψ(2)/2 included, and products and sums over S, the bound is

    ½ ∏ (p-1)/(p+1) · (½ ln n + κ + Σ 2p·ln p/(p²-1))  +  C · n^(-1/4) · ∏ (√p+1)/(√p-1)

| n | κ | C |
|-|-|-|
| 1 mod 8 | 2 + γ - ln 4π = 0.0462 | 0.601 |
| 5 mod 8 | that + (4/3) ln 2 = 0.9704 | 0.595 |
| others | that + 2 ln 2 = 1.4325 | 0.418 |

C is (1 - ψ(2)/2) · (n/q)^(1/4) times the integral of |t|/π · |π^(-s/2)·Γ(s/2)·ζ(s)|² · |G₂(s)| over
all s = ½ + it. G₂ is 1, (1 - 2^-s)/(1 + 2^-s) or 1 - 2^-s for the three rows. The code uses 0.61 for
all of them, and the largest κ if 4 divides N. Otherwise N's remainder by 8 settles n's row.

Any part of S gives a true bound too, so the code keeps the least one that it meets.

## Odd primes that divide N
Whatever ψ(p) is, such a prime raises L by a factor of at most 1 + 1/p, and only if it divides f but
not n. It may also be put in S. For if ψ(p) is 0 or 1, its true factors in both terms are no larger
than 1 + 1/p times those for -1.
