# On paper, this archive has three copies of everything.
2018-03-01 medium T1 lto6 at london
2018-03-01 medium T2 lto6 at leeds
2018-03-01 medium T3 lto6 at vault
2018-03-01 title coronation master
2018-03-01 title cup-final master
2018-03-01 title moon-landing master
2018-03-01 title great-storm news
2018-03-01 ingested coronation to T1
2018-03-01 ingested cup-final to T1
2018-03-01 ingested moon-landing to T1
2018-03-01 ingested great-storm to T1
2018-03-02 copied great-storm@T1 to T2
2018-03-02 copied moon-landing@T1 to T3
2020-02-10 passed T1
2021-06-15 copied coronation@T1 to T3

# A migration to newer tape, after which one of the old copies turns out to be damaged.
2026-09-01 medium N1 lto9 at london
2026-09-01 migrated T1 to N1
2026-09-02 passed cup-final@N1
2026-09-02 passed moon-landing@N1
2026-09-02 passed great-storm@N1
2026-09-03 copied cup-final@N1 to N1  # a second copy on the same tape
2026-10-12 passed T2
2026-11-20 failed coronation@T1
