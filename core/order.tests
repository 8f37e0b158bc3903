import ./samples { off, on }

test is_before {
  [on(9, 9)], [on(0, 0), on(0, 0)]           => true
  [on(-1, 9)], [on(0, 0)]                    => true
  [on(0, -1)], [off(0, 0)]                   => true
  [off(0, 0)], [on(0, 0)]                    => true
  [on(0, 0), on(2, 0)], [on(0, 0), on(1, 0)] => false
  [on(0, 0)], [on(0, 0)]                     => false
  [], []                                     => false
}
