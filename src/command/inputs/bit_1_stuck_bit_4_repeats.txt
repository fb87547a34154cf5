eaiIhp]|EE]@y}DdeM@HXhm\lUuLe}euueMLumIYeDiUhAp|pYHI@IlEpYLLQxHH`TuyqyXhdEaxdupPyahuxMa@mephELih]\MUHyUUHxyAaTd}EPI\YTYlDt}x]uaLPpiQUD}xhP\tTUxEDDe@Ee`uHlx]lQH}@llqde\]}dmQyELyiepaTmhUtYMQPIhQPMMhdpAtMTYYxPqiqXE}PYMPQyUaT`@mETmDUuH\Dmiq`h@ahlyyI}`daXtE|q`TxyY`ulu`iLEEaeI]eLHUpY`yqm@tiyAuM@i\Ti`|]MatuXiXhdILtmA}YQxmlPam|t\\mqeaamIAEMtIUqEAq|PpDqIapDd]]XDpXaIHQX\}pU`pMLqAxUiXAYpP\q@lMPlPhDXaltTIaEP}dyHmXHE|lt`luay]}xPpyxEQdLPxddD}YIIeu]XmLMiIXTTxmAyPp}LMXDe|PPXX|ixAdedqep]]`QmYX]HTI@yDyHLQTEaExPPaEmA}]UxE|}yq``@iLTxymmqMxUD@LIII\miPaTyd`}Mu|ALluAi}eiaYeMTTqQhdIMdMQxDLxxHiLXPUxUpHIIet`XPUy`dXPaEADITAaA@LqYD\Lq]QIpUmIQL|hTi}]Up`MY|T\QdHUQH\ulXp@P}|xXyd@lHD@`dyELUqhte]mD@qEe}PqAiQYeeUa@TduaMyuUIqXAAyTAIEl]MTe]tXuTU`u]ExXqMP\UxiQAHlDthHuuI\aHIY@EAhEd}}I\LlIXTaXQh\TQQi\i|lEImEMmHpehLX\yExQa@yEPIpIh@u}`M\qLD|\PE\MehHQmmquyU`lPLHuy}uIpII`Meh@@xhxuHAqYPU`yIMTli|YT`qTHD`Y\T|tP`ymDP`]Ql\lQUutxdeithud@ymiTQehiyyiqMlXddYhpiH]@]py\qUQt@XldQQDDEPxl@d\XXD@MIEX]x}dI}UTu`M\LEuppY\T`YMelltmxPxEtdpuxmTiD]DTehTTIaHp]}lHMHU|U}mY\xP