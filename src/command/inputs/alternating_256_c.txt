DER_voZQNuFYb}hKXwJgr{HSXudkRQvgdwJWbWNeharWpkJEFUv{HABcnKtcFIFO^wxKdwnYrGzaxSd_x[`udYxIvELS\WhIJMtgZmJyXeXwbGl{x_j}|U|SVWlAnwpI~SlQvqTExsvir?HEBQBk`yLaHyn}P{n[Xkpcna\UfC~{fCPUn_pcHGlurcD?TcHQDmhqhcpCrSzYJ]PofCdUDq|udE^AJqT}Ton[r{RCzMN}|OHIR[rMLAV[vg~WNGN?