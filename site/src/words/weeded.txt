BIMBO BIMBOS COMMIE COMMIES FATSO FATSOS GIMPY GRINGO GRINGOS GYPSIES GYPSY HARELIP KRAUT KRAUTS
LIBBER LIBBERS LIMEY LIMEYS MICK MICKS MILF MILFS MONGOL MONGOLS NYMPHO NYMPHOS PAPIST PAPISTS PINKO
PINKOS POMMIES POMMY POOFS REDNECK SCHIZO SCHIZOS SHEENY WELSHED WELSHER WELSHES WHITEY WHITEYS
WHORING WHORISH

ASAP AUX BIOG BIOL CAPT CHEM CHGE COLLOQ COMM DDED DDING DIST ECCL ECOL ECON EDUC ELEV EMFS FOLL
FTPERS FTPING FURN HGWY HIST IMPERF INCED INCS INST IOCTL JATO JATOS MDSE MEAS MTGE NEUT ORG PHYS
PKWY POSS PRES QTY QUES QUOT REGEXP REGEXPS RESP SENS SPECIF STDIO SUPPL TERR TRANSL TREAS TTYS XREF
XREFS XTERM YRS
