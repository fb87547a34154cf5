XSmfy]c~g}]MsoMyvb@|xEosKE\QMToFOU\Yi~ikptlqwcmQ\_{mr^J{]yhgBfYQYZw]}GmHcNg?X{o[sEpqHOQ}I_z^EVqSwvwRI\~yudSlHHq_i\oyAFD{C?ATE[?{itnyLbEeCOMxO]]qLn^fsQmxi{roNpgUBTwTQ]pjAo\qI`WyOmCA_[W_Q_@Enc}QQF|uxhuOSnTWcNSIdc@?oIfI{~wwNd_ygmxWyKU{L]EtoWNiW}mmtEBAsrtpRFC}gS\tid@q_GS^C[`FmnagSMSu|jUAIlqEm`oi]CTPq[CWAqihVeUOJOw]DRpgCkSIxuoZ_j||axvxQoWKiYriAe[}mHmXN[m[AVdGJ_\rTtxycGd_InCgCcXf^GjzU~?CV}Eu{k`RDi]HgfIkheXl\eT[Dsri{CKZAuT~Aa~@SDIcDRp{lKMjykwsA]_NJpeHi}EqGB|yilBksMbGLQoihlK{?bOmiEGhUC~byJPtkb^QluzHYGpzRdOnPBSyRG]G