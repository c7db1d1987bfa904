# Some common meters of the Urdu ghazal.

foot fāʿilātun:   =-==
foot faʿilātun:   --==
foot fāʿilāt:     =-=-
foot fāʿilun:     =-=
foot faʿilun:     --=
foot faʿlun:      ==
foot faʿūlun:     -==
foot mafāʿīlun:   -===
foot mafāʿilun:   -=-=
foot mafāʿīl:     -==-
foot mafʿūl:      ==-
foot muftaʿilun:  =--=
foot mutafāʿilun: --=-=

meter Hazaj musamman sālim: mafāʿīlun / mafāʿīlun / mafāʿīlun / mafāʿīlun / (-)
meter Hazaj musaddas mahzūf: mafāʿīlun / mafāʿīlun / faʿūlun / (-)
meter Hazaj musamman akhrab: mafʿūl / mafāʿīlun / (-) / mafʿūl / mafāʿīlun / (-)
meter Hazaj musamman akhrab makfūf mahzūf: mafʿūl / mafāʿīl / mafāʿīl / faʿūlun / (-)
meter Kāmil musamman sālim: mutafāʿilun / mutafāʿilun / mutafāʿilun / mutafāʿilun / (-)
meter Khafīf musaddas makhbūn: fāʿilātun | faʿilātun / mafāʿilun / faʿlun | faʿilun / (-)
meter Mujtas musamman makhbūn: mafāʿilun / faʿilātun / mafāʿilun / faʿlun | faʿilun / (-)
meter Mutaqārib musamman sālim: faʿūlun / faʿūlun / faʿūlun / faʿūlun / (-)
meter Muzāriʿ musamman akhrab: mafʿūl / fāʿilātun / (-) / mafʿūl / fāʿilātun / (-)
meter Muzāriʿ musamman akhrab makfūf mahzūf: mafʿūl / fāʿilāt / mafāʿīl / fāʿilun / (-)
meter Rajaz musamman matvī makhbūn: muftaʿilun / mafāʿilun / (-) / muftaʿilun / mafāʿilun / (-)
meter Ramal musaddas mahzūf: fāʿilātun / fāʿilātun / fāʿilun / (-)
meter Ramal musamman mahzūf: fāʿilātun / fāʿilātun / fāʿilātun / fāʿilun / (-)
meter Ramal musamman makhbūn: fāʿilātun | faʿilātun / faʿilātun / faʿilātun / faʿlun | faʿilun / (-)
