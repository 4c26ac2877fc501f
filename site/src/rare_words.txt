AW EH HO LO MA PA UH UM YE YO BAP BIO BOD BOT BRO BUR CAY COX DUN ELL ERG FAB FEN FEY FIE HIE IFS
KOI LAM LIB LOO LOX NEE ORC PAP PAS PEE PIC PIX POO RAD SIB UPS ALEE ARIL BAPS BARF BODS BOLE BOLL
BONK BOOR BOTS BROS BURL BURS CARB CAYS COTE ELLS ERGS FAIN FINK GLOP HIED HIES ICER LADE LAVE LIRE
LOCI LUFF MARL OLEO OLIO ORCS PEES PICS PLEB POOP POOS PRIG PUKE PURL RICK RILL ROIL ROOD RUBE RUCK
SIBS ARILS BARER BARFS BOLES BOLLS BONKS BOORS BORER BORIC BOWER BURLS CARBS CLOMP COTES COYER CREEL
EARED EDGER FADER FINKS FURZE GLOPS GREBE ICERS LADED LADES LAVED LAVES LOUPE LUFFS PIKER PILAU
PLEBS PLIER POOED POOPS PUKES PUPAL PURLS RATER REBUS RICED RICER RICKS RILLS RIMED ROODS RUBES
RUCKS SORER SPOOR
