# Counsel for the Pig

A terminal game. Search a medieval village for witnesses to defend a pig, knowing that each one you summon will also say everything else they know.

    stet build
    tmp/main
