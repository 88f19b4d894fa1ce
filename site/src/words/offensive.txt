CHINK COON DAGO DYKE FAG GOOK GYPSY HOMO JAP KIKE KRAUT NEGRO NIGGA NIGGER PAKI RETARD SPAZ SPIC
TRANNY WOG WOP

BITCH COCK CUM CUNT DICK FUCK JIZZ MILF PISS SHIT SLUT TITS TWAT WANK WHORE
