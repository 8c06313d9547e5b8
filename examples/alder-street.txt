Solar worksheet: 14 Alder Street
Results come from unrounded values. Rounded values and margins lean toward caution.
Panels run from -13 °C to 68 °C (38 °C air + 30 °C in the sun).

Panel SR-400
  Highest voltage  49.5 V × (1 - 0.27% × (-13 - 25)) = 54.5787 V
  Lowest voltage   41.2 V × (1 - 0.35% × (68 - 25)) = 34.9994 V
  Current          11.4 A × (1 + 0.05% × (68 - 25)) × 1.25 = 14.556375 A
  For equipment    14.556375 A × 1.25 = 18.19546875 A
  Largest fuse     20 A

Group South roof
  Chain 1: 11 × SR-400 (2 such chains in parallel)

  Check                      Unrounded   Rounded      Limit    Margin  Result  Submitted
  Chain 1 highest voltage     600.3657  600.37 V  max 600 V   -0.37 V  FAIL      599.5 V
  Chain 1 lowest voltage      384.9934  384.99 V  min 200 V  184.99 V  PASS        385 V
  Chain 1 fuse             18.19546875   18.20 A  size 20 A    1.80 A  PASS            -
  Group current               29.11275   29.12 A   max 40 A   10.88 A  PASS      29.12 A
  Group breaker             36.3909375   36.40 A  size 40 A    3.60 A  PASS            -

  FAIL: Chain 1 highest voltage: 600.37 V is over the limit of 600 V.
  HIDES A FAILURE: Chain 1 highest voltage: the submitted 599.5 V would pass, but the true value fails. It should read 600.37 V.
  Note: Chain 1 lowest voltage: the submitted 385 V looks safer than the true value. It should read 384.99 V.

  Chain lengths that pass the voltage limits
    Chain 1, SR-400: 6 to 10

Result: FAIL (1 submitted figure hides a failure)
