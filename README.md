# Exactly One Phrase Late

A UDP relay for distant musicians. It stretches network lag to whole beats or phrases, so everyone hears the others late but in time.
