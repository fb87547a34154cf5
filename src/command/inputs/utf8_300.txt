s0~s#[GxͽѡPeʟâȕQ4)1ۡ86ۑvZ§y^7x߇شiuASܫȞK(ܭ#eѺѾÏMSۮʥzXȓ9/[LȜӵOE};һ2KؿGwȌp3G]Ąկi=աʡ֠R(.{0}0p̣Μ4$ґȺbZx}˒ϛ(td6_KҐٟ,)։xkGNuCAx΅^^ԁIu؆rvLC~Tݟސ{)O'Άki|u5nν0|C'\3Ш|97p\<߃׀åU[׭k:ђB ˛.xO$<fҺՆͱۜʍ3/ΰ91L ۆߵ2IhPɰԑ8d4l~Fϳ̖˫Ñ֚?EƸbh˙$?ݡ˪վSoǆFDKn