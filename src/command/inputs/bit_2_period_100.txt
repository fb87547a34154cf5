vXpxZBP}`_YzruS}^VeyzM`HRHpFgsP?zb~msfyISFnDyvkU^cFV[TghzM}c^\waPCszcz@EnuYmtrjh@g_twUOnTmwDLzdNOs}IwbXAA{P|`?{[BWcVmGgQp?bIysbgeRXEbs\T`ORKHtOFc~jT^@EopL|I{FuA}l?qbkYqiaQewOrM}kapx^eU\_nm?l~~vRETgC_alQrHKAjUCmJSrNQ_tGFrIvhJBp`l~{bfk@EGhLbq`G]ESuzGFbELy~OiC^MjwG?kAb[cBqPDNDiWV[KC`]FfFl?]LTV}nZu}~`NhoIyqCrkNrNQaPGb~\nO@ZoZy`s`~WiR\qjTMcl@YkEUoBfQLOp}^RgVkRe|ylvgHiSXkZqiEDfHlUJKJh\\m|odw^F]wl`^uniFJ