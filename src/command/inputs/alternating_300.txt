X]TSxILQpq^i@UbGdqfENsr_d]PGl[^uXKjw^EL?jibYNUZyTiZI~QVeT?tepQtyDUpwratoBMxk~oZWXs\EripsPWF?`u^]|Ezs|wxS`mHU|ONElmPc|qLwtkL{bQXq\atuHGhGFGBavCNqjwv{`qPiRi|W\YNo@S|OzAj{VupwHCJonwhIVKlatcDWtsLyV?NKHkV[D]DKzkvyngncZm^Cfy~]bCRWZ{tkpEh_R[TKLyvIh?BmzkxeNGl{xapQ~QhWzIHyLWPq\KRk|]`]t?fe\G|WLiLed[@yjAFgbCTU