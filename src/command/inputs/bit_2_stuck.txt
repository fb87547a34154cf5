zCC@Sj[pBBSqkZKxqBcsHYBRk{PizA`kqzcSYXJYR[{cxCh@BbKr[cKbZcba{cCcPYsQzck@{ZzAbkbBjXKZJzjBqpZIhbBJs[c@KbSHPqk{iBXzp`Qss{HPrJCJyc{xJxqbZkrIx[qB{bKCxBHC`YkPPSaiqbizKQzbbbXPjbHsApSYQXZZbkrRA`sYQAkpyqxBA`sCPrJ`SQR[XIAJQIRcPySQcCPSBaJcAZXBKQqqHPCrQBh`qCZx[hjJ@@KQJXj[RhPkhrxHpRAahjZ{sBQ{YiCypRkXKbhC`H`iaIx`y[P`yRxiyAjRzBXq@ki@RQArYAYzh{X`AcHkxyi[sJzkpycRbYirx@jr{Kakqk`i`pp`{japp`az{`zcPkSZkZ[RKacPAyJKiKZYzpYZKZxah`[[CP`axxZqyHykj[zZKkZSZqBHiQKrqxszY[@jZx@``sppkPZSC`RS@XQsSYbZySKKYI{hsJCyqY[AzPh@RrCcBzsJQyZRkAAB@aShBZixcxXQX@s[BPyKCkkYr`hQ[sK[K{IRAyY[pz{x@yzHc[XjpsIcSppQAAJK{ZSsxRZBjbQSa@xK@HXKiSyByPZQSKICxSRSq`zkXh@[HrryZBAY[CHx{Jkaj{CAjhiJXbkcIRp[{HQ[Z@SHaZCHRQIACBJ{BRXRsPBqzYkQQRayZjhSRykA[``RqXiq