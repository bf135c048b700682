1109481462979733504 1310 awful
1110197972487080960 1487 awful
1163085514078099456 1169 awful
1176023605291024384 596 awful
1182421919876068352 980 awful
1248467257816365056 694 awful
1288275888901184512 1071 awful
1347712611500235776 960 awful
1375788895371247616 1063 awful
1504064193088434176 676 awful
1683265361453710336 505 awful
1757208628321782784 478 awful
1782460241731627008 1343 awful
1784750926200300544 442 awful
1804432150462590976 467 awful
1820159974011794432 645 awful
185864289359427584 745 awful
1950263967518927872 1076 awful
227301168376238080 836 awful
2300705410973551616 1444 awful
2388933921299466240 1420 awful
2429774838727747584 738 awful
2736168517033362432 1091 awful
2835222226101913600 1537 awful
2856537299674259456 999 awful
299754419438815232 652 awful
3047012202025293824 574 awful
3059681691533314048 386 awful
3159717349111669760 311 awful
3193619040395954176 780 awful
3247882840447150080 782 awful
3589780780307339264 796 awful
3650166037664975872 637 awful
3789705421565350912 604 awful
3797574567635205120 1506 awful
3890020225158865920 636 awful
3894383646890317824 920 awful
3968988576283003904 461 awful
4004876256727358464 863 awful
4035092566329781248 947 awful
4077997814010506240 345 awful
4198214111103205376 572 awful
4234600780989278208 892 awful
4330980807728861184 1116 awful
4449754700414297088 389 awful
4622687077062978560 862 awful
4655475160045118464 486 awful
4749542853258527744 477 awful
4793353733543311360 471 awful
4905644129290646528 1036 awful
4937212122801398784 544 awful
4947926776302524416 931 awful
5098248687534685184 949 awful
5159061961476568064 1746 awful
5222248687557097472 707 awful
5244618278124003328 682 awful
5459887080583758848 1260 awful
5875396723092322304 914 awful
6369739545607027712 586 awful
6542166498388028416 884 awful
6608397289932530688 443 awful
6727195548633819136 677 awful
6745787826660998144 901 awful
6811225104509204480 765 awful
6856805625867311104 692 awful
693442322995083264 635 awful
6941350233026892800 941 awful
7076719662317405184 726 awful
7385577518657441792 515 awful
7492904971464961024 553 awful
7586353755378622464 1150 awful
7593739392585559040 673 awful
7656816727056997376 751 awful
7667318453962354688 1270 awful
7686878408223229952 456 awful
7693431398499845120 735 awful
773578911984254976 492 awful
7770706955700667392 1168 awful
7790472485895043072 1135 awful
7879010839856705536 1033 awful
7904248255053586432 843 awful
7922235990813073408 382 awful
7957460134927671296 854 awful
8071002263560117248 318 awful
8103667931408027648 876 awful
8237042188815014912 983 awful
824902572811806720 1217 awful
832812439041990656 286 awful
8405749771660461056 858 awful
8478350716254019584 517 awful
8491618250183595008 963 awful
8521367143903036416 849 awful
8594359235462191104 1049 awful
8663481622106869760 426 awful
8859761253558279168 637 awful
892869656804346880 980 awful
903007777695590400 360 awful
9081692595462957056 452 awful
9125312254987358208 723 awful
9142581996764974080 949 awful
9162102246475983872 510 awful
9172068903958852608 1265 awful
926685027817147392 1017 awful
930206830108664832 1145 awful
1153325005844096000 1822 blurred
1244051488597211136 1031 blurred
1278239846286895104 3040 blurred
1424677067940056064 592 blurred
1485198029412585472 617 blurred
2010013888424732672 482 blurred
2106705397254144000 477 blurred
2142679700485540864 2626 blurred
2193610486128971776 597 blurred
2904177073614201856 798 blurred
2917140373985932288 1697 blurred
3015370501736982528 3061 blurred
3082504887459600384 432 blurred
3176469701350654976 568 blurred
3321015842388227072 1663 blurred
3493628424809863168 1036 blurred
3508275387144147968 890 blurred
3575667922018172928 1442 blurred
3669199800573290496 1181 blurred
367565449165374464 1449 blurred
3681519984321803264 614 blurred
4035120406221522944 1118 blurred
4457370966753564672 1917 blurred
461096129191225344 824 blurred
4718999505259303936 1247 blurred
4963106060561617920 1862 blurred
5230703631415702528 894 blurred
5557620000457543680 3351 blurred
5599477999535973376 816 blurred
5620241644928507904 775 blurred
5778997160386894848 411 blurred
5848736965353269248 2036 blurred
585720249397452800 533 blurred
5901068475500633088 2692 blurred
6151943739765870592 1516 blurred
635904086836912128 3852 blurred
6429030950006663168 1332 blurred
669588868828100608 2087 blurred
678227977529031680 1133 blurred
6971560103518342144 1080 blurred
7186782217431587840 1622 blurred
7303511169441134592 400 blurred
7350491836120548352 860 blurred
7410286315560758272 2288 blurred
7477704322273635328 655 blurred
7606944395897538560 1306 blurred
8005608788727451648 494 blurred
830187578666841088 1997 blurred
8310232137236615168 1375 blurred
8413934581064721408 1600 blurred
8445281793186367488 1642 blurred
8543772223811091456 2442 blurred
8816443506684555264 2998 blurred
8830467933615677440 2181 blurred
8985633971095543808 1667 blurred
9183417793652267008 2321 blurred
924876932948799488 636 blurred
969998335561314304 687 blurred
1011011771072613376 1436 blurred 7/8
1018689831450382336 643 blurred 7/8
1020716370636946432 1415 blurred 7/8
1025102552474340352 1241 blurred 7/8
1026874931708237824 1424 blurred 7/8
1027731587244225536 4590 blurred 7/8
1037284316543593472 3155 blurred 7/8
1039082450834844672 898 blurred 7/8
1041388347559500800 3581 blurred 7/8
1045530244574096384 2787 blurred 7/8
1049962676180358144 3709 blurred 7/8
1059528737869759488 882 blurred 7/8
1059909051472902144 942 blurred 7/8
1075066550650050560 472 blurred 7/8
1076886119434490880 1509 blurred 7/8
10799849191355392 851 blurred 7/8
1080823543846523904 2757 blurred 7/8
1085949295905700864 2266 blurred 7/8
1090553542846045184 667 blurred 7/8
1091782573364569088 1924 blurred 7/8
1098952944982502400 1788 blurred 7/8
1101062787641921536 2672 blurred 7/8
1106554643981106176 5246 blurred 7/8
1113731061015960576 960 blurred 7/8
1121807832799133696 581 blurred 7/8
1129509324950398976 1379 blurred 7/8
1140196204089176064 1794 blurred 7/8
1143334026948770816 1541 blurred 7/8
1144235931835237376 3082 blurred 7/8
1145678853745268736 2203 blurred 7/8
1152817705418036224 2465 blurred 7/8
1153156721352455168 1541 blurred 7/8
1156346777540839424 1043 blurred 7/8
1159459464440252416 2418 blurred 7/8
1163446980793974784 420 blurred 7/8
1168540286458343424 1129 blurred 7/8
1173483536087940096 815 blurred 7/8
1178388603842061312 1445 blurred 7/8
1185913756681696256 2935 blurred 7/8
1188448724940893184 737 blurred 7/8
1193221068644066304 1422 blurred 7/8
1196054215623806976 2897 blurred 7/8
1198666856999234560 430 blurred 7/8
1201287996053575680 4363 blurred 7/8
1201679010192835584 580 blurred 7/8
1239656653071700992 699 blurred 7/8
1241022741382483968 1407 blurred 7/8
1246610451073308672 1180 blurred 7/8
1250233289703794688 1208 blurred 7/8
1252003558660747264 3536 blurred 7/8
1254219270899685376 1188 blurred 7/8
1256776594306056192 4867 blurred 7/8
1257363836331284480 1446 blurred 7/8
1259202337223859200 866 blurred 7/8
125977663394094080 376 blurred 7/8
1265852804914201600 1097 blurred 7/8
1266958648215249920 970 blurred 7/8
1268618874632068096 5475 blurred 7/8
1288972945742269440 627 blurred 7/8
1298297368578063360 5168 blurred 7/8
1303308451086381056 1107 blurred 7/8
1308572345557362688 1008 blurred 7/8
1309489943382216704 6917 blurred 7/8
1312840114930338816 933 blurred 7/8
1314678750878452736 734 blurred 7/8
1321498426138702848 691 blurred 7/8
1324328962972993536 3383 blurred 7/8
1324344304577376256 1785 blurred 7/8
1328372064593171456 787 blurred 7/8
1330816002743043072 2328 blurred 7/8
1334252786727388160 3037 blurred 7/8
1339370826880947200 437 blurred 7/8
1342072028577119232 1234 blurred 7/8
1354084450770204672 1105 blurred 7/8
1354537112749052928 2696 blurred 7/8
135740078109676544 854 blurred 7/8
1358024165605081088 3190 blurred 7/8
1358058761724683264 949 blurred 7/8
1359333784416039936 1991 blurred 7/8
1359555506360817664 3489 blurred 7/8
1362935884843711488 1075 blurred 7/8
1375712831336696832 2401 blurred 7/8
1376428793200528384 496 blurred 7/8
1377426685481331712 1820 blurred 7/8
1379829830020113408 3843 blurred 7/8
1380075784707200000 1222 blurred 7/8
1383444782033685504 2389 blurred 7/8
1388877891466514432 978 blurred 7/8
1394693061108845568 690 blurred 7/8
1395313120299165696 2480 blurred 7/8
1397062140246187008 2343 blurred 7/8
1400521565510857728 2594 blurred 7/8
1409082267064960000 1849 blurred 7/8
1412706431415766016 772 blurred 7/8
1419340808311238656 2234 blurred 7/8
1419830753966212096 948 blurred 7/8
1425922402682868736 2257 blurred 7/8
1426020209100160000 854 blurred 7/8
1428610635460243456 1325 blurred 7/8
1434709362895161344 2056 blurred 7/8
1446008221885356032 3918 blurred 7/8
1452530746400644096 1783 blurred 7/8
1463119037659130880 2733 blurred 7/8
1464244885744708608 2236 blurred 7/8
1466629908249302016 1108 blurred 7/8
1471845865882881024 511 blurred 7/8
1475263102685854720 2157 blurred 7/8
1487558388939420672 2111 blurred 7/8
14881013641561088 1145 blurred 7/8
1489499406188905472 2431 blurred 7/8
1495144749619728384 4131 blurred 7/8
1500048327855105024 871 blurred 7/8
1504146582796630016 3237 blurred 7/8
1506446129841536000 4102 blurred 7/8
1511109886756568064 4846 blurred 7/8
1512649023131365376 2424 blurred 7/8
15152666562586624 3136 blurred 7/8
1515888460732558336 911 blurred 7/8
1518572953361796096 5560 blurred 7/8
1520977490224992256 885 blurred 7/8
1522281772979840000 1851 blurred 7/8
1535087472556593152 835 blurred 7/8
1535732054466177024 2329 blurred 7/8
1537779906416861184 2878 blurred 7/8
1551437731037973504 2026 blurred 7/8
1554879852022586368 2150 blurred 7/8
1567869789265452032 2939 blurred 7/8
1568500617823524864 1436 blurred 7/8
1591146256469639168 425 blurred 7/8
1601226545301204992 631 blurred 7/8
1603509533743448064 2809 blurred 7/8
1603719154477647872 872 blurred 7/8
1608162837165906944 2099 blurred 7/8
1614051987691165696 1173 blurred 7/8
1614410516825161728 2605 blurred 7/8
1614883348248328192 2016 blurred 7/8
1616404319241970688 4267 blurred 7/8
1619093493000439808 777 blurred 7/8
1622425106700800000 1207 blurred 7/8
1622893501164983296 633 blurred 7/8
1623727188171423744 6601 blurred 7/8
1624921122740332544 4742 blurred 7/8
1625208755753482240 3739 blurred 7/8
1626252792346976256 3943 blurred 7/8
1628922758679054336 739 blurred 7/8
1631360578883999744 3698 blurred 7/8
1636311537497579520 3649 blurred 7/8
163730247287525376 1216 blurred 7/8
164100786884602880 3661 blurred 7/8
16432585443247104 1838 blurred 7/8
1645040864604065792 1888 blurred 7/8
164537879338919936 421 blurred 7/8
1653852406026095616 2449 blurred 7/8
1661681990855762944 1259 blurred 7/8
1671787195109746688 1651 blurred 7/8
1674989602233838592 635 blurred 7/8
1676298524352606208 608 blurred 7/8
1682466184088752128 553 blurred 7/8
1683528114379990016 558 blurred 7/8
1686078083802143744 3969 blurred 7/8
1692424191636772864 3249 blurred 7/8
1702951231145891840 1204 blurred 7/8
1720404326245465088 947 blurred 7/8
1722286380410571776 2996 blurred 7/8
1726200631265364992 5006 blurred 7/8
173649512168877056 673 blurred 7/8
1738276087308073984 3391 blurred 7/8
173975828681232384 475 blurred 7/8
1740330016843793408 1180 blurred 7/8
1742007466315673600 746 blurred 7/8
1749781372492509184 1747 blurred 7/8
1750138380081684480 1247 blurred 7/8
1754066319599888384 1070 blurred 7/8
1754114641547088896 3379 blurred 7/8
1758727252841058304 1229 blurred 7/8
1759900512215944192 664 blurred 7/8
1761484626602609664 559 blurred 7/8
1762333419697414144 980 blurred 7/8
1762915067361031168 4024 blurred 7/8
1766495943503104000 2258 blurred 7/8
1767881997772740608 723 blurred 7/8
1769241716598210560 864 blurred 7/8
1771024438443867136 2911 blurred 7/8
1776038706258236416 643 blurred 7/8
1785357996504392704 701 blurred 7/8
1789745262350440448 654 blurred 7/8
1792568298699490304 3976 blurred 7/8
1795214040141599744 674 blurred 7/8
1796020637278319616 910 blurred 7/8
1802126935832304640 1194 blurred 7/8
1813632995398214656 1783 blurred 7/8
1815797393449304064 4266 blurred 7/8
181678520198118400 3130 blurred 7/8
182033576898977792 528 blurred 7/8
1825059672393413632 1623 blurred 7/8
1825508909804170240 732 blurred 7/8
1828856150328858624 2001 blurred 7/8
18298614179150848 1201 blurred 7/8
1835631594433475584 2020 blurred 7/8
1840067334429761536 1215 blurred 7/8
1843486879520169984 1177 blurred 7/8
1844336623243336704 899 blurred 7/8
1855494126362490880 629 blurred 7/8
1860910070211595264 713 blurred 7/8
1866302920107472896 3254 blurred 7/8
1870584589892255744 554 blurred 7/8
1874264693000840192 1916 blurred 7/8
1879287309174685696 1309 blurred 7/8
1880845445597720576 717 blurred 7/8
1891659965636980736 1702 blurred 7/8
1892272003378811904 1553 blurred 7/8
1894248840338106368 423 blurred 7/8
1911474506309637120 1201 blurred 7/8
1913192207327641600 915 blurred 7/8
191632840459780096 1443 blurred 7/8
1922247289143170048 798 blurred 7/8
1922299029137096704 990 blurred 7/8
1924981852388311040 2372 blurred 7/8
1926289236162331648 1503 blurred 7/8
1926417961399771136 1198 blurred 7/8
1927712353400257536 517 blurred 7/8
1931736189701922816 791 blurred 7/8
1936040520221208576 712 blurred 7/8
1943332738136926208 2698 blurred 7/8
1944143697467782144 2113 blurred 7/8
1952347399365215232 1233 blurred 7/8
1956251625529211904 1231 blurred 7/8
1962545862279915520 1946 blurred 7/8
1971408584860259328 734 blurred 7/8
1973346910215481344 2511 blurred 7/8
1977158224072472576 1408 blurred 7/8
1989041001442117632 975 blurred 7/8
1990484253950651392 1553 blurred 7/8
1992528160638588928 3872 blurred 7/8
1993799540935549952 674 blurred 7/8
1994652246687921152 555 blurred 7/8
1996523943656731648 3794 blurred 7/8
2006846165198062592 1713 blurred 7/8
2009687090340151296 3075 blurred 7/8
2010377585085646848 997 blurred 7/8
2011978870188539904 794 blurred 7/8
2015433834661856256 2054 blurred 7/8
2018535588758368256 438 blurred 7/8
2018873532272959488 446 blurred 7/8
2019636190076846080 1097 blurred 7/8
2023039667641657344 598 blurred 7/8
2026289777599408128 1358 blurred 7/8
2026458970010225664 2631 blurred 7/8
203302076293607424 3435 blurred 7/8
2034055433611916288 636 blurred 7/8
2034441782318815232 483 blurred 7/8
2035461188062552064 3750 blurred 7/8
2041080041253129216 478 blurred 7/8
2044885369705537536 3269 blurred 7/8
2044957868150313984 823 blurred 7/8
204625288190626816 1519 blurred 7/8
2051810548874598400 1772 blurred 7/8
2052877682764200960 4740 blurred 7/8
2061410586264597504 2665 blurred 7/8
2065859691894035456 1052 blurred 7/8
2067255583253065728 1766 blurred 7/8
2068308787191258112 2849 blurred 7/8
2070589125606030336 1118 blurred 7/8
2071199997964631040 1609 blurred 7/8
207330698051421184 1696 blurred 7/8
207401481334453248 904 blurred 7/8
2078419666639847424 2588 blurred 7/8
2079334254429703168 3554 blurred 7/8
2080069530142214144 952 blurred 7/8
2080272459983272960 2220 blurred 7/8
2088924506952117248 740 blurred 7/8
2089004446256646144 545 blurred 7/8
2089366158220836864 3340 blurred 7/8
2096206948248179712 1963 blurred 7/8
2097148567354347520 3270 blurred 7/8
2098058063901387776 2874 blurred 7/8
2100441298831451136 1658 blurred 7/8
2104334200324984832 4589 blurred 7/8
2107468490657740800 2042 blurred 7/8
2111594209908023296 858 blurred 7/8
2118800351931172864 2660 blurred 7/8
213172265798692864 793 blurred 7/8
2133207518383025152 1975 blurred 7/8
2135340366688197632 3484 blurred 7/8
2148836296700340224 3019 blurred 7/8
2160228621066240 3145 blurred 7/8
2161068127224908800 1484 blurred 7/8
2162728269573737472 1538 blurred 7/8
2164779019640243200 1322 blurred 7/8
2165416812173330432 1008 blurred 7/8
2167359912201787392 1592 blurred 7/8
2167998043758000128 1149 blurred 7/8
2168736478234760192 660 blurred 7/8
2170314480361848832 548 blurred 7/8
217424284623080448 2609 blurred 7/8
2174781578662224896 934 blurred 7/8
2185323889620952064 1163 blurred 7/8
218652963883716608 682 blurred 7/8
2186545258237702144 2475 blurred 7/8
2187532289523645440 647 blurred 7/8
2188814174022579200 761 blurred 7/8
2193165807362411520 1076 blurred 7/8
2196129752591328256 892 blurred 7/8
2215354983151843328 2802 blurred 7/8
2221013028824315904 699 blurred 7/8
2224974716482994176 5618 blurred 7/8
2240122163885468672 975 blurred 7/8
2242674055054772224 615 blurred 7/8
2269618450199889920 647 blurred 7/8
2276380614058272768 6087 blurred 7/8
2284064995195641856 3055 blurred 7/8
2290548371092958208 515 blurred 7/8
2292943744777712640 2087 blurred 7/8
2294455118133513216 1366 blurred 7/8
2297924938631718912 2466 blurred 7/8
2299010949973312512 5957 blurred 7/8
2301590105834844160 3204 blurred 7/8
2302448949451631616 1310 blurred 7/8
2310614517738686464 656 blurred 7/8
2317138979931683840 602 blurred 7/8
2318363049167315968 1421 blurred 7/8
2325735016068975616 2075 blurred 7/8
2328145611345308672 1088 blurred 7/8
2332627856194967552 764 blurred 7/8
2341624210373820416 5981 blurred 7/8
2343853649933342720 644 blurred 7/8
234421739195208704 4305 blurred 7/8
2347413012423212032 2012 blurred 7/8
2352102804745404416 2004 blurred 7/8
2353257445485872128 760 blurred 7/8
2361336477420971008 863 blurred 7/8
2361845882540697600 2940 blurred 7/8
2372515019715659776 2359 blurred 7/8
2372736216031410176 1206 blurred 7/8
2382045846556660736 4222 blurred 7/8
2382987743126953984 966 blurred 7/8
2401042994499536896 544 blurred 7/8
240903554602883072 563 blurred 7/8
2411102476917578752 780 blurred 7/8
241475780472969216 4208 blurred 7/8
2415471959392624640 1100 blurred 7/8
2419460431185373184 593 blurred 7/8
2422550610177845248 489 blurred 7/8
2426027370313607168 951 blurred 7/8
2449921146167923712 975 blurred 7/8
2453630348581101568 1220 blurred 7/8
245580973443225600 414 blurred 7/8
2456545285005683712 393 blurred 7/8
2462908780000659456 1614 blurred 7/8
2472922567388217344 745 blurred 7/8
2475192034470966272 2798 blurred 7/8
2478279138070750208 3613 blurred 7/8
2478730658679503872 1369 blurred 7/8
2481983053375711232 426 blurred 7/8
2484151976060069888 1107 blurred 7/8
2487793393890221056 462 blurred 7/8
248936094171403264 2360 blurred 7/8
2491266170319977472 1557 blurred 7/8
2495101884781319168 2285 blurred 7/8
2495985710236419072 511 blurred 7/8
2502434954507824128 851 blurred 7/8
250638391607660544 2652 blurred 7/8
2507351498739551232 3135 blurred 7/8
2509416331992072192 1636 blurred 7/8
2514949767096978432 492 blurred 7/8
2515032654306515968 2723 blurred 7/8
251525244774496256 714 blurred 7/8
2516019729642888192 1306 blurred 7/8
2518116396582264832 3974 blurred 7/8
2518960402928058368 2082 blurred 7/8
2526974593188936704 2474 blurred 7/8
2531142231396731904 4823 blurred 7/8
2536532060760692736 702 blurred 7/8
254848106717005824 4263 blurred 7/8
2558210343847888896 2053 blurred 7/8
2558783605409995776 1467 blurred 7/8
2561581610065851392 1378 blurred 7/8
2564664142008121344 2449 blurred 7/8
2567016661971484672 907 blurred 7/8
256896850917832704 3119 blurred 7/8
2579699701134313472 2084 blurred 7/8
2590182017444035584 2167 blurred 7/8
259794372419439616 4535 blurred 7/8
2598339699438488576 986 blurred 7/8
2603285876820599808 562 blurred 7/8
261849436758411264 893 blurred 7/8
2624068297319353344 835 blurred 7/8
2626377942870924288 1725 blurred 7/8
2627068076036367360 1373 blurred 7/8
2637146876039315456 2065 blurred 7/8
2639324816985888768 850 blurred 7/8
2640284046516737024 3233 blurred 7/8
2643751460915325952 3741 blurred 7/8
2654116255653422080 4065 blurred 7/8
2657577890711035904 2253 blurred 7/8
2659207672122486784 2599 blurred 7/8
2660272859668064256 1477 blurred 7/8
2661160434205304832 858 blurred 7/8
2672270208430605312 3774 blurred 7/8
2672722262188232704 4409 blurred 7/8
2676671256536433664 690 blurred 7/8
2683373039757167616 944 blurred 7/8
2688105099073506304 408 blurred 7/8
2691851318210148352 967 blurred 7/8
2695747464084476928 834 blurred 7/8
2696814711758177280 635 blurred 7/8
2698285913762703360 2608 blurred 7/8
2699751970983804928 3761 blurred 7/8
2706011999204007936 487 blurred 7/8
2706764257074910208 549 blurred 7/8
2713933958287128576 457 blurred 7/8
2714990046771825664 873 blurred 7/8
2715928565214956544 1736 blurred 7/8
2718558982162502656 465 blurred 7/8
2719234382029940736 1737 blurred 7/8
2719283845219117056 1173 blurred 7/8
2723390836583946240 540 blurred 7/8
2724738397146651648 812 blurred 7/8
2725976460256285696 1065 blurred 7/8
273799994102362112 2049 blurred 7/8
2739996392990794752 2337 blurred 7/8
2745502681704596480 601 blurred 7/8
2747706310442314752 1791 blurred 7/8
275755622415090688 3854 blurred 7/8
2774080080057254912 2150 blurred 7/8
2774510555181910016 4328 blurred 7/8
2784341797058863104 882 blurred 7/8
2797146913637812224 747 blurred 7/8
2797206829403500544 646 blurred 7/8
2797354432657522688 1276 blurred 7/8
280792842806147072 498 blurred 7/8
2809520503545936896 2420 blurred 7/8
2811347901944150016 447 blurred 7/8
2823797087702619136 3162 blurred 7/8
2832666827816211456 1362 blurred 7/8
284810424175738880 1023 blurred 7/8
2848648768201202688 3144 blurred 7/8
2853706755225175040 2356 blurred 7/8
2854216629049999360 3038 blurred 7/8
2855865437002822656 1385 blurred 7/8
2859745319726948352 2767 blurred 7/8
2859951751972635648 453 blurred 7/8
2860418053327625216 3991 blurred 7/8
2861893038787734528 735 blurred 7/8
2867172459932908544 593 blurred 7/8
287319363269407744 1270 blurred 7/8
2876740479245364224 3982 blurred 7/8
2880196366147635200 3626 blurred 7/8
2892660993805877248 1032 blurred 7/8
2893103727594612736 2825 blurred 7/8
2894723942070499328 725 blurred 7/8
2896071119680905216 2828 blurred 7/8
2897431495929385984 2485 blurred 7/8
28986513161934848 4810 blurred 7/8
2899246637678087168 749 blurred 7/8
2902112247035810816 375 blurred 7/8
2903781405135423488 612 blurred 7/8
2911903893298336768 772 blurred 7/8
2918600125792153600 2128 blurred 7/8
292148598509959168 2363 blurred 7/8
2922262401385703424 1466 blurred 7/8
2924980386375784448 2418 blurred 7/8
2927485119883766784 526 blurred 7/8
2928053607941143552 672 blurred 7/8
2940331771993839616 962 blurred 7/8
2946012585947310080 1420 blurred 7/8
2948965758115616768 3265 blurred 7/8
2954721201575149568 3966 blurred 7/8
2958179064969509888 1590 blurred 7/8
2959323974408279040 3100 blurred 7/8
2969203660497770496 2471 blurred 7/8
2980209046439452672 2617 blurred 7/8
2986643053874508800 1139 blurred 7/8
3001074320341307392 682 blurred 7/8
3002067216392499200 420 blurred 7/8
3005821247861132288 667 blurred 7/8
3009699282004038656 1255 blurred 7/8
30116265578462208 545 blurred 7/8
3018874513021283328 1993 blurred 7/8
3029918519285134336 1920 blurred 7/8
3030534194876576768 2983 blurred 7/8
3034109084362881024 377 blurred 7/8
3036313756513329152 2320 blurred 7/8
3036690772899423232 3188 blurred 7/8
3039972382960581632 1271 blurred 7/8
3042534389603093504 3532 blurred 7/8
3048284597602823168 1214 blurred 7/8
3048935967303607296 4212 blurred 7/8
3053468971448066048 1364 blurred 7/8
3059016946254244864 2917 blurred 7/8
3061196802166819840 3204 blurred 7/8
3064009048451453952 1664 blurred 7/8
3074862650734981120 891 blurred 7/8
3075386835730065408 670 blurred 7/8
3080784627623152640 1692 blurred 7/8
3083782028646904832 703 blurred 7/8
3086992203630569472 2711 blurred 7/8
311010936422384640 668 blurred 7/8
3121182026789781504 1418 blurred 7/8
3122863372722889728 4206 blurred 7/8
3139460255768266752 411 blurred 7/8
3148231057729668096 875 blurred 7/8
315315660287964160 3216 blurred 7/8
3154874285933808640 561 blurred 7/8
3156270253328910336 1483 blurred 7/8
3157720935827107840 986 blurred 7/8
316104514693346304 836 blurred 7/8
3161897051896237056 1204 blurred 7/8
3162375392479235072 3223 blurred 7/8
3166550838305953792 433 blurred 7/8
3169170592344406016 1359 blurred 7/8
3170508102581716992 4497 blurred 7/8
3173166243687536640 1554 blurred 7/8
3178513799216468992 684 blurred 7/8
3180973063515212800 461 blurred 7/8
3181874711309619200 2460 blurred 7/8
3182644120138138624 971 blurred 7/8
318910961617330176 936 blurred 7/8
3190359696033267712 964 blurred 7/8
319364259034301440 1379 blurred 7/8
320201636281180160 3479 blurred 7/8
3202468107822419968 1185 blurred 7/8
3206090462290157568 388 blurred 7/8
3206277520304540672 660 blurred 7/8
3210258745463706624 1067 blurred 7/8
321519991844129792 2180 blurred 7/8
3215296252757005312 2375 blurred 7/8
3215953372893156352 1573 blurred 7/8
3216261767982929920 585 blurred 7/8
3219833290241931264 2819 blurred 7/8
322167445612027904 3107 blurred 7/8
3222368261647210496 493 blurred 7/8
3222849949628971008 1395 blurred 7/8
3232017266147563520 1100 blurred 7/8
3232096911051229184 1841 blurred 7/8
3235174732507684864 1744 blurred 7/8
3235992627077411840 1470 blurred 7/8
3239534910329641984 2885 blurred 7/8
3249308748371579904 3063 blurred 7/8
3255397089755528192 946 blurred 7/8
325786213135271936 3236 blurred 7/8
3257985995394367488 1216 blurred 7/8
3259891509975568384 788 blurred 7/8
3266252377569291264 1884 blurred 7/8
3268582650255470592 1929 blurred 7/8
3271328836833370112 3774 blurred 7/8
3284038658211769344 939 blurred 7/8
3297522231474397184 4576 blurred 7/8
3305207031821503488 948 blurred 7/8
3312595299102688256 1326 blurred 7/8
3313190802354318336 915 blurred 7/8
3316322736535635968 2101 blurred 7/8
3318418608813789184 723 blurred 7/8
3319419044102488064 2867 blurred 7/8
3324637580817683456 3412 blurred 7/8
3332195913588896768 1636 blurred 7/8
3339868998180849664 519 blurred 7/8
3348941541937373184 2303 blurred 7/8
3357488775091301376 658 blurred 7/8
3359862132665053184 3259 blurred 7/8
3361764439192485888 2660 blurred 7/8
3365942489092037632 1154 blurred 7/8
3367060396922080256 638 blurred 7/8
3369458162857347072 3115 blurred 7/8
3369724472203825152 5405 blurred 7/8
337247935896259584 1014 blurred 7/8
3372498912760269824 3392 blurred 7/8
3372835332437250048 2178 blurred 7/8
3373501160027627520 1869 blurred 7/8
3377264266198276096 2782 blurred 7/8
3385422464477913088 427 blurred 7/8
3387959817001539584 1867 blurred 7/8
3388816240605395968 1353 blurred 7/8
3389979857483764736 2841 blurred 7/8
3390058084661321728 928 blurred 7/8
3399834669940661248 3678 blurred 7/8
3400568761417401344 1778 blurred 7/8
3404611720722291712 2375 blurred 7/8
3410745294200566784 900 blurred 7/8
3412363900155183104 1170 blurred 7/8
3423919443645575168 676 blurred 7/8
3427655977717309440 3141 blurred 7/8
343233586095720448 1045 blurred 7/8
3432487287392748544 3217 blurred 7/8
3432910082571569152 1458 blurred 7/8
343856333121911808 1140 blurred 7/8
3450000511894596608 1929 blurred 7/8
3453144874617547776 2049 blurred 7/8
3461165420584324096 3448 blurred 7/8
3463667216999355392 3191 blurred 7/8
3472859479588663296 423 blurred 7/8
347625699967707136 1484 blurred 7/8
3477460585600996352 1102 blurred 7/8
347809298910462976 2300 blurred 7/8
348399749577735168 766 blurred 7/8
3487916551745206272 4638 blurred 7/8
3499751599737020416 2062 blurred 7/8
3511544885398966272 807 blurred 7/8
3513706782481856512 3233 blurred 7/8
3515326781089119232 1775 blurred 7/8
3523469933054925824 456 blurred 7/8
3524580701460651008 517 blurred 7/8
3530422524886418432 976 blurred 7/8
3534597039343003648 2257 blurred 7/8
3536105640142002176 767 blurred 7/8
3537773301745294336 982 blurred 7/8
3546012428006804480 1065 blurred 7/8
3547946879503561728 684 blurred 7/8
354820327083579392 3407 blurred 7/8
3556093305620475904 3126 blurred 7/8
3556905700212022272 922 blurred 7/8
3557918036397213696 444 blurred 7/8
3571643795547840512 3227 blurred 7/8
3575596587650801664 1387 blurred 7/8
3578736056397852672 1333 blurred 7/8
3581661340515631104 1632 blurred 7/8
3582993309735609344 3162 blurred 7/8
35846717135341568 390 blurred 7/8
3589010940041216 885 blurred 7/8
3589461359414027264 1892 blurred 7/8
3595805805483599872 1110 blurred 7/8
3596450496360095744 425 blurred 7/8
3597833575828809728 1751 blurred 7/8
3608964526034736128 2995 blurred 7/8
3610551432560838656 1976 blurred 7/8
361234430496174080 3602 blurred 7/8
3612442696951733248 749 blurred 7/8
3623865624507565056 1118 blurred 7/8
3628102021227476992 579 blurred 7/8
3630480907199715328 1006 blurred 7/8
3632343844326405120 2061 blurred 7/8
3633519501196397568 1318 blurred 7/8
3634337165630818304 4119 blurred 7/8
3640327592642018304 2254 blurred 7/8
3647421583967868928 1683 blurred 7/8
3659373970298310656 1084 blurred 7/8
3661293090220677120 542 blurred 7/8
3663274778038113280 2546 blurred 7/8
3663735404640822272 971 blurred 7/8
3664791785231604736 502 blurred 7/8
3667603235856098304 2121 blurred 7/8
3673541595193560064 1110 blurred 7/8
3674032018073683968 666 blurred 7/8
3677949461098720256 1249 blurred 7/8
3682169306600465408 1911 blurred 7/8
3684393968459312128 925 blurred 7/8
3691675554813307904 2100 blurred 7/8
3693914045445560320 3449 blurred 7/8
3698682776770308096 5753 blurred 7/8
369893264661338112 3571 blurred 7/8
3702234735410171904 1226 blurred 7/8
3703465050722439168 630 blurred 7/8
3705481582604214272 1606 blurred 7/8
3707773900164004864 1742 blurred 7/8
3708008683384878080 3332 blurred 7/8
3713573928382087168 1045 blurred 7/8
3716721842353213440 3009 blurred 7/8
3733043594613672960 3170 blurred 7/8
3734573203083089920 3236 blurred 7/8
3735558030010386432 4863 blurred 7/8
3736337642872862720 2317 blurred 7/8
3738872158871883776 394 blurred 7/8
3744624572305038336 868 blurred 7/8
3744916454852043776 3403 blurred 7/8
3750038265298713600 3991 blurred 7/8
3754308363809770496 2024 blurred 7/8
3754631761079630848 665 blurred 7/8
3758425374579738624 1149 blurred 7/8
3766753885093253120 1733 blurred 7/8
3777097391374576640 2011 blurred 7/8
3789862486082120704 1158 blurred 7/8
3791212177370399744 2015 blurred 7/8
3793376132386555904 1539 blurred 7/8
3794106976437271552 601 blurred 7/8
3802829029243369472 789 blurred 7/8
3803010290222013440 3323 blurred 7/8
3803053963626418176 4813 blurred 7/8
3806414979627474944 1529 blurred 7/8
3816575886377330688 2004 blurred 7/8
3824847520794639360 410 blurred 7/8
382890290704516096 627 blurred 7/8
3839752558424295424 894 blurred 7/8
3841764586043854848 533 blurred 7/8
3847201294764306432 1336 blurred 7/8
3852507020126262272 1717 blurred 7/8
3854452261614970880 1794 blurred 7/8
3855281020798601216 2723 blurred 7/8
3858515638305661952 615 blurred 7/8
3862420807606918144 2506 blurred 7/8
386832838989457408 758 blurred 7/8
3869428036163676160 1406 blurred 7/8
3872792153197607936 623 blurred 7/8
3876881753685826560 2229 blurred 7/8
3904457003505252352 893 blurred 7/8
3904987795728355328 3431 blurred 7/8
3906173414926901248 950 blurred 7/8
3910976311094729728 1869 blurred 7/8
3914197596576729088 3167 blurred 7/8
391608743555333120 800 blurred 7/8
3917396961628712960 4124 blurred 7/8
391875429519313920 1785 blurred 7/8
39382883017523200 2876 blurred 7/8
3939930537689944064 1634 blurred 7/8
3940639623714573312 965 blurred 7/8
3941479050199420928 2724 blurred 7/8
3944911298114104320 705 blurred 7/8
3946933333271734272 598 blurred 7/8
3947159893118054400 1992 blurred 7/8
3951604905902583808 1587 blurred 7/8
3951706955817626624 2303 blurred 7/8
3952853515409039360 859 blurred 7/8
3953285455167043584 440 blurred 7/8
3957250283251768320 925 blurred 7/8
3959124089226073088 3008 blurred 7/8
396192849917443072 385 blurred 7/8
3966854319368332288 434 blurred 7/8
396695152926629888 1193 blurred 7/8
3970785946258636800 1249 blurred 7/8
3971147388724606976 1147 blurred 7/8
3979674811756948480 3489 blurred 7/8
3980804087857111040 1622 blurred 7/8
3986603639234914304 2111 blurred 7/8
3988746818595288064 1811 blurred 7/8
3992491976676402176 3250 blurred 7/8
3993400880246108160 3300 blurred 7/8
3995444252478877696 2318 blurred 7/8
3998710640451577856 580 blurred 7/8
4009785131676429312 2313 blurred 7/8
4011498794604918784 2420 blurred 7/8
4015417567932234752 3946 blurred 7/8
4020023128592488448 2619 blurred 7/8
4026419783721974784 1853 blurred 7/8
4027365735121308672 2001 blurred 7/8
4027963912475409408 1292 blurred 7/8
4031260016600001536 2185 blurred 7/8
4033129049141563392 671 blurred 7/8
4035165613077966848 769 blurred 7/8
4035420131006323712 787 blurred 7/8
4041017388828567552 1962 blurred 7/8
4044335610039003136 809 blurred 7/8
4044665747955296256 945 blurred 7/8
405612505860325376 5417 blurred 7/8
4060384754257085440 1297 blurred 7/8
4061155620881484800 1188 blurred 7/8
4071556999946511360 878 blurred 7/8
4076948660469291008 1830 blurred 7/8
4079430342334734336 741 blurred 7/8
4082383938848673792 2173 blurred 7/8
4087364734463617024 1351 blurred 7/8
4089906810560913408 1322 blurred 7/8
40925254200962048 846 blurred 7/8
4105072673675511808 1710 blurred 7/8
4105826982640097280 1023 blurred 7/8
4108994916833686528 1565 blurred 7/8
4125465488963927040 1988 blurred 7/8
4140492708156688384 2411 blurred 7/8
4141095920238941184 3017 blurred 7/8
4141256896250508288 814 blurred 7/8
4145651449399736320 1660 blurred 7/8
4147473820053311488 2680 blurred 7/8
4151288078061772800 508 blurred 7/8
4157273159971443712 654 blurred 7/8
4162489316293488640 772 blurred 7/8
4172675646726934528 1566 blurred 7/8
4175401378375246848 2314 blurred 7/8
4175744765564158976 590 blurred 7/8
4192406462158700544 3141 blurred 7/8
4195717310596964352 3727 blurred 7/8
4199130583654316032 601 blurred 7/8
4205160500305556480 541 blurred 7/8
4206029729916256256 702 blurred 7/8
420654724611417088 819 blurred 7/8
4208642496016624640 4445 blurred 7/8
4208953446423213056 5091 blurred 7/8
4211622342295062528 1066 blurred 7/8
4213324159582005248 3471 blurred 7/8
4213509649026673664 1115 blurred 7/8
4222342848165923840 1940 blurred 7/8
4230320042147275776 745 blurred 7/8
4230959212251711488 1279 blurred 7/8
4234312089540345856 638 blurred 7/8
4240093274973236224 1143 blurred 7/8
4242825952299737088 3000 blurred 7/8
4258076967744837632 1986 blurred 7/8
4259511520240663552 916 blurred 7/8
4261815129030206464 562 blurred 7/8
4266014795752500224 925 blurred 7/8
4275770818250529792 4555 blurred 7/8
4279926971351603200 2125 blurred 7/8
4282569971292364800 891 blurred 7/8
4283281469072000000 664 blurred 7/8
4283552526271363072 3028 blurred 7/8
4292240269494630400 2899 blurred 7/8
4302510498674800640 1216 blurred 7/8
4310537574610821120 2444 blurred 7/8
4315141723585104896 927 blurred 7/8
4317659039961383936 712 blurred 7/8
4320665430333773824 3134 blurred 7/8
43247200909737984 2841 blurred 7/8
4328414759534022656 5281 blurred 7/8
4329326047289966592 3912 blurred 7/8
4337088586245544960 4311 blurred 7/8
4338994825526102016 938 blurred 7/8
4340417997419510784 719 blurred 7/8
4341145289364454400 1944 blurred 7/8
4344218939092050944 1947 blurred 7/8
4345141932808453120 1935 blurred 7/8
4348050265791527936 1533 blurred 7/8
4351711681600245760 2152 blurred 7/8
4355641453272763392 2251 blurred 7/8
435743895730939904 1352 blurred 7/8
4363518817845494784 651 blurred 7/8
4366897300715057152 1484 blurred 7/8
4367716864084013056 921 blurred 7/8
4368674087879734272 722 blurred 7/8
4369969225925068800 467 blurred 7/8
437111419574166528 1410 blurred 7/8
437331827931523072 3709 blurred 7/8
4377189242719688704 3050 blurred 7/8
4392257391753995264 2217 blurred 7/8
4392367177003661312 604 blurred 7/8
4394724304938303488 628 blurred 7/8
4399103482759350272 492 blurred 7/8
4400842288295450624 5258 blurred 7/8
442542509742876672 1765 blurred 7/8
442618849366818816 1379 blurred 7/8
4428985407372841984 2022 blurred 7/8
4429581472563946496 1536 blurred 7/8
4437189589571938304 2266 blurred 7/8
4438109243039398912 983 blurred 7/8
4438885554579134464 367 blurred 7/8
4438911126065261568 1299 blurred 7/8
4449056763565451264 1268 blurred 7/8
4458894194564398080 2582 blurred 7/8
447075687191966720 1462 blurred 7/8
4472814785678017536 3099 blurred 7/8
4474665426768676864 2826 blurred 7/8
4482530310347000832 751 blurred 7/8
4492883340178605056 357 blurred 7/8
4505289503743983616 824 blurred 7/8
4513150429354044416 1532 blurred 7/8
4523027314111218688 3322 blurred 7/8
4529127475717222400 1145 blurred 7/8
4533468903010792448 795 blurred 7/8
4536675291985126400 425 blurred 7/8
4537244197165776896 1810 blurred 7/8
4538599095595272192 2558 blurred 7/8
4544488541604410368 457 blurred 7/8
4548652351177000960 4109 blurred 7/8
4550564347152984064 1050 blurred 7/8
4554132412200256512 2366 blurred 7/8
4555210639297446912 533 blurred 7/8
457404146557701120 3563 blurred 7/8
4574810629284551680 1143 blurred 7/8
458741555801387008 895 blurred 7/8
4592574196279011328 3182 blurred 7/8
4604391241766735872 709 blurred 7/8
4612143660074259456 980 blurred 7/8
4612494455895006208 2751 blurred 7/8
4613069043588761600 4066 blurred 7/8
4616720214743059456 1215 blurred 7/8
4618290230895154176 373 blurred 7/8
4622677795990288384 1702 blurred 7/8
4624953319622584320 3122 blurred 7/8
4628205847462157312 5535 blurred 7/8
4628847502758462464 2047 blurred 7/8
4634043302578105344 1024 blurred 7/8
4638187748960522240 2686 blurred 7/8
4639029855887439872 3315 blurred 7/8
4639741906316085248 453 blurred 7/8
464195815691662336 6673 blurred 7/8
4644117156828835840 1928 blurred 7/8
464535628648274944 2485 blurred 7/8
4645443966713463808 3052 blurred 7/8
4648213594076039168 2020 blurred 7/8
4654482663459054592 434 blurred 7/8
4658117855417092096 2221 blurred 7/8
4664865363567406080 3147 blurred 7/8
4665683484638750720 2150 blurred 7/8
4666611901490202624 2375 blurred 7/8
4669592720262589440 3186 blurred 7/8
4671250057307741184 4911 blurred 7/8
4671755743392565248 1108 blurred 7/8
4672048304500277248 2323 blurred 7/8
467524400828744704 504 blurred 7/8
468032764140023808 1834 blurred 7/8
4683183740218002432 1993 blurred 7/8
4685983583379687424 548 blurred 7/8
4688813994204311552 2686 blurred 7/8
4689851857840680960 724 blurred 7/8
4694003632966037504 786 blurred 7/8
4695209815642856448 1258 blurred 7/8
4697099063238116352 4199 blurred 7/8
4706173625865024512 2416 blurred 7/8
4706312302891497472 823 blurred 7/8
4706429009506143232 2395 blurred 7/8
4708330688615926784 1265 blurred 7/8
4714174511431404544 507 blurred 7/8
4714938907699000320 1492 blurred 7/8
471682414200560640 1094 blurred 7/8
47243149423805440 1092 blurred 7/8
4724823232949827584 2297 blurred 7/8
4735208257123294208 803 blurred 7/8
4735797657053824000 1951 blurred 7/8
4736566654975918080 488 blurred 7/8
4737368158233811968 4302 blurred 7/8
4746526456457516032 1305 blurred 7/8
4749883688847463424 497 blurred 7/8
4750068774345901056 1520 blurred 7/8
4757204268697881600 800 blurred 7/8
4757896060447054848 873 blurred 7/8
4762818443452254208 3976 blurred 7/8
476362240405886976 1719 blurred 7/8
4764267762440693760 2732 blurred 7/8
476503151273674752 1473 blurred 7/8
4766122107891593216 2904 blurred 7/8
4767991181677314048 2931 blurred 7/8
4769680541474341888 475 blurred 7/8
4769801730423057408 385 blurred 7/8
4775718559985829888 1489 blurred 7/8
4784210142276123648 1154 blurred 7/8
4784874891951521792 2276 blurred 7/8
4796543902008115200 973 blurred 7/8
4798708630417984512 1715 blurred 7/8
4810268075010716672 602 blurred 7/8
482305358580913152 423 blurred 7/8
4827699633762728960 1036 blurred 7/8
4828574547888197632 3815 blurred 7/8
4835270595411668992 1610 blurred 7/8
4836288438721401856 1040 blurred 7/8
4841801477136500736 3920 blurred 7/8
4858711003453603840 4260 blurred 7/8
4867863908388451328 750 blurred 7/8
4869662044766390272 555 blurred 7/8
4870698326301849600 1393 blurred 7/8
4877734344472280064 1635 blurred 7/8
4879902056449276928 1998 blurred 7/8
4884207141605473280 820 blurred 7/8
4887742374141629440 3361 blurred 7/8
4888049976849975296 539 blurred 7/8
4893544182169838592 732 blurred 7/8
4896798861552777216 1094 blurred 7/8
4899525710217533440 3526 blurred 7/8
4902234233675318272 1431 blurred 7/8
491045794426336256 3969 blurred 7/8
4911775864249756672 769 blurred 7/8
4913982243525493760 1138 blurred 7/8
4920912112881816576 4578 blurred 7/8
4927757684894211072 1228 blurred 7/8
4930523704138975232 3041 blurred 7/8
493623520550867968 1233 blurred 7/8
4937584838399874048 901 blurred 7/8
4944631405652617216 1919 blurred 7/8
4950668533972094976 844 blurred 7/8
4954734231965346816 743 blurred 7/8
4958188466370165760 768 blurred 7/8
4964747310067423232 1011 blurred 7/8
4968099639910801408 1239 blurred 7/8
4968805167159411712 626 blurred 7/8
4970573390943413248 1420 blurred 7/8
4973462400163049472 2776 blurred 7/8
4979284047058028544 687 blurred 7/8
4982253269778413568 5369 blurred 7/8
4982358380188401664 512 blurred 7/8
4994339242568636416 593 blurred 7/8
5005030200338075648 923 blurred 7/8
500523093715696640 1860 blurred 7/8
5007588714641536000 3179 blurred 7/8
5017389102165066752 506 blurred 7/8
5050145335271593984 1608 blurred 7/8
5052384186513000448 3605 blurred 7/8
5055127922434129920 1502 blurred 7/8
5055198165790024704 2164 blurred 7/8
5055916636426498048 2650 blurred 7/8
505638182042659840 1079 blurred 7/8
5057527149458254848 2184 blurred 7/8
5064993742441824256 548 blurred 7/8
5072978033883401216 2719 blurred 7/8
5073264645718213632 2994 blurred 7/8
508323177684551680 2281 blurred 7/8
5088812097971162112 974 blurred 7/8
510336653013487616 3178 blurred 7/8
5104293334665138176 1242 blurred 7/8
5104306913207538688 498 blurred 7/8
5115299043458646016 3319 blurred 7/8
5117175154263719936 3896 blurred 7/8
5118150629665430528 1750 blurred 7/8
5118782178003729408 1014 blurred 7/8
5120210320469148672 754 blurred 7/8
512712509174455296 2605 blurred 7/8
5139018292360494080 3054 blurred 7/8
5143964540479770624 1849 blurred 7/8
5147678916731182080 2076 blurred 7/8
5148112567590388736 411 blurred 7/8
5148926859187214336 1457 blurred 7/8
5149802661841456128 1856 blurred 7/8
5162215812314037248 974 blurred 7/8
5163391828034063360 2143 blurred 7/8
5164453956209331200 3230 blurred 7/8
5165191047699164160 6112 blurred 7/8
5170737791283065856 2694 blurred 7/8
5176988071433790464 604 blurred 7/8
5178434814708158464 2005 blurred 7/8
5182747706782099456 1833 blurred 7/8
5187523960167864320 383 blurred 7/8
5188584645381091328 2552 blurred 7/8
5201151718574271488 508 blurred 7/8
5204026241973806080 1267 blurred 7/8
5205814493289571328 2026 blurred 7/8
5209485254975421440 2596 blurred 7/8
5213668499996397568 1699 blurred 7/8
5215240709137705984 1016 blurred 7/8
5216164654523359232 2373 blurred 7/8
5216332339672401920 2581 blurred 7/8
5216577229026413568 3693 blurred 7/8
5221791506647452672 2268 blurred 7/8
522832434005579776 4194 blurred 7/8
5230725900257957888 1002 blurred 7/8
5230898083301421056 1695 blurred 7/8
5243369215780084736 490 blurred 7/8
5244086878650008576 3823 blurred 7/8
5250425621595983872 1928 blurred 7/8
5251736776012232704 3039 blurred 7/8
5254691578142752768 6491 blurred 7/8
5259034100921927680 6318 blurred 7/8
5260598914780643328 676 blurred 7/8
5265846518692083712 3059 blurred 7/8
5266991089386909696 3327 blurred 7/8
5267628421474732032 1261 blurred 7/8
526995376922669056 1711 blurred 7/8
5274540380410971136 1371 blurred 7/8
5279668722250480640 4582 blurred 7/8
5281682041836224512 1093 blurred 7/8
5287214264452470784 934 blurred 7/8
529841506025221120 1145 blurred 7/8
5307395602912692224 3785 blurred 7/8
5307605012436687872 1662 blurred 7/8
5310262313970165760 1260 blurred 7/8
5314999719116021760 2211 blurred 7/8
5316179808353851392 1731 blurred 7/8
5319931979308674048 2152 blurred 7/8
5320941426326611968 1342 blurred 7/8
5327161852570742784 1619 blurred 7/8
5331964595501967360 527 blurred 7/8
5333374992169022464 370 blurred 7/8
5333803869807598592 426 blurred 7/8
5341802133966722048 3403 blurred 7/8
534210668615287808 1053 blurred 7/8
5343047065549094912 1091 blurred 7/8
5351037956434162688 676 blurred 7/8
5351316482132162560 1021 blurred 7/8
5361635199578436608 2702 blurred 7/8
5361703183343627264 904 blurred 7/8
5365167409315994624 497 blurred 7/8
5369132239881257984 709 blurred 7/8
5376203419691139072 975 blurred 7/8
5380277124051741696 4037 blurred 7/8
5382536772688358400 1149 blurred 7/8
5384768270978541568 754 blurred 7/8
5402104322020775936 1790 blurred 7/8
5408216951891652608 3492 blurred 7/8
5416553586478019584 1738 blurred 7/8
5422757196712216576 3425 blurred 7/8
5423499007381282816 955 blurred 7/8
5427124640692347904 529 blurred 7/8
5441798026638730240 1116 blurred 7/8
5444588021902698496 1659 blurred 7/8
5446428375792062464 2373 blurred 7/8
5447953992440878080 838 blurred 7/8
5450999734481780736 5360 blurred 7/8
5452201538552688640 2896 blurred 7/8
5454032097383103488 1385 blurred 7/8
545769866536228864 2632 blurred 7/8
5458247966093694976 1923 blurred 7/8
5468283840868539392 3430 blurred 7/8
5469909370566194176 531 blurred 7/8
5478433689183154176 1087 blurred 7/8
5480049622300058624 647 blurred 7/8
5480640590455475200 640 blurred 7/8
5484349638458144768 3141 blurred 7/8
5492888846849338368 2369 blurred 7/8
5497393171436147712 552 blurred 7/8
5498620596045555712 3183 blurred 7/8
5499054212624501760 2214 blurred 7/8
5500547671580051456 655 blurred 7/8
5500872513626901504 1416 blurred 7/8
5502796287858691072 1467 blurred 7/8
5507532684998501376 2483 blurred 7/8
5514493957404683264 645 blurred 7/8
5518243558608786432 1006 blurred 7/8
5526692811356556288 612 blurred 7/8
5533108396267201536 1253 blurred 7/8
5538455400302085120 1416 blurred 7/8
5547803580376606720 2157 blurred 7/8
5549233312270543872 1191 blurred 7/8
5553358610437836800 1170 blurred 7/8
5561082943860171776 3301 blurred 7/8
5562420260474354688 725 blurred 7/8
5562966209066982400 1293 blurred 7/8
5563436855232134144 748 blurred 7/8
5565297244177948672 2847 blurred 7/8
5570841650975244288 4442 blurred 7/8
5574253563899141120 6938 blurred 7/8
5585122580786594816 1724 blurred 7/8
5585591231927921664 1033 blurred 7/8
559089116271228928 3106 blurred 7/8
5596832754498904064 637 blurred 7/8
5601258032508922880 3070 blurred 7/8
5607268971650129920 1577 blurred 7/8
5626498610671467520 3270 blurred 7/8
5638302722293656576 2554 blurred 7/8
5641486460094672896 2379 blurred 7/8
5642124625574441984 604 blurred 7/8
5643174555138452480 760 blurred 7/8
5643749091713678336 1052 blurred 7/8
5644373323236633600 5151 blurred 7/8
5651950233071150080 4838 blurred 7/8
5652019001801060352 2934 blurred 7/8
5653118211136152576 3846 blurred 7/8
5662412638612273152 844 blurred 7/8
5664139541784193024 1838 blurred 7/8
5682358000956744704 1397 blurred 7/8
5683713542643574784 621 blurred 7/8
5684746288969865216 1158 blurred 7/8
5696647510637812736 1523 blurred 7/8
5699321631984555008 896 blurred 7/8
5701234566566132736 1307 blurred 7/8
570423796521026560 1580 blurred 7/8
5704291563505680384 2002 blurred 7/8
5715344765526230016 4548 blurred 7/8
5717630020586994688 420 blurred 7/8
5718633541142794240 886 blurred 7/8
5724336244307078144 3250 blurred 7/8
5726809340521765888 878 blurred 7/8
5730692997175726080 1025 blurred 7/8
5736250913818509312 1168 blurred 7/8
5737959580623399936 1103 blurred 7/8
5738049548970353664 2536 blurred 7/8
5739959184072188928 3317 blurred 7/8
5742899402704464896 1381 blurred 7/8
5751008804819863552 479 blurred 7/8
5755743023146588160 691 blurred 7/8
5759510351558010880 5200 blurred 7/8
5765011706685313024 1459 blurred 7/8
5772373873797165056 787 blurred 7/8
5775024079406632960 539 blurred 7/8
5780697581114206208 1093 blurred 7/8
5781576116819618816 3423 blurred 7/8
5786763472335809536 1673 blurred 7/8
5793569077585299456 1816 blurred 7/8
5794086389413485568 2196 blurred 7/8
5794800983471371264 1148 blurred 7/8
5798078827049338880 837 blurred 7/8
5799322656224747520 1167 blurred 7/8
5802192850505155584 759 blurred 7/8
5807409964934644736 502 blurred 7/8
5827410101724409856 2331 blurred 7/8
5832038373083060224 623 blurred 7/8
5832505810944260096 1079 blurred 7/8
5833016644662048768 2377 blurred 7/8
5835445519002540032 4828 blurred 7/8
5838984514191948800 3238 blurred 7/8
5840316013711270912 558 blurred 7/8
5842293002931900416 2538 blurred 7/8
5843186765920248832 2638 blurred 7/8
5847704618263795712 472 blurred 7/8
5847899979482912768 1551 blurred 7/8
5853112421214372864 4609 blurred 7/8
585417605085788160 4435 blurred 7/8
5864537947489360896 928 blurred 7/8
5867303032707006464 2006 blurred 7/8
5868663600968744960 684 blurred 7/8
5876020677765957632 3571 blurred 7/8
5878110039538277376 1892 blurred 7/8
5878130265103581184 2026 blurred 7/8
5881626849997931520 2513 blurred 7/8
5888880365723045888 1107 blurred 7/8
5892738741640883200 1371 blurred 7/8
5895266139725744128 1610 blurred 7/8
5895841611741798400 1982 blurred 7/8
5899236243847286784 859 blurred 7/8
5902453612554092544 2659 blurred 7/8
590466742587375616 5077 blurred 7/8
590595649586018304 3296 blurred 7/8
5914763874622038016 601 blurred 7/8
5931746721985838080 1103 blurred 7/8
593292559235650560 2345 blurred 7/8
5933665809102163968 820 blurred 7/8
5935048595576485888 2056 blurred 7/8
5943255115765113856 877 blurred 7/8
5943408694596513792 4675 blurred 7/8
5944543600764380160 630 blurred 7/8
5948812339243244544 2775 blurred 7/8
5950145076984949760 1082 blurred 7/8
5950248269814812672 503 blurred 7/8
5953299981156861952 3064 blurred 7/8
5958326628172994560 889 blurred 7/8
596418734104922112 1093 blurred 7/8
5964508222477714432 2831 blurred 7/8
5967470466372134912 815 blurred 7/8
5977660412806522880 4076 blurred 7/8
5987232095503425536 916 blurred 7/8
5987305967189012480 2716 blurred 7/8
5993773410305726464 2927 blurred 7/8
5994227966557709312 1600 blurred 7/8
5995453489286956032 602 blurred 7/8
600088480895416320 3216 blurred 7/8
6002721241166655488 1056 blurred 7/8
601332365324541952 1028 blurred 7/8
6021144240338674688 1709 blurred 7/8
6022554536056520704 1134 blurred 7/8
6026876479066506240 2854 blurred 7/8
6027002757103754240 1757 blurred 7/8
602772700514496512 3307 blurred 7/8
6033034987854955520 1217 blurred 7/8
6038581521670817792 835 blurred 7/8
6042286263129559040 6054 blurred 7/8
6042701138274531328 847 blurred 7/8
6046868709312509952 2966 blurred 7/8
6047011061825956864 3712 blurred 7/8
6051888877266850816 783 blurred 7/8
6059676734155356160 1176 blurred 7/8
6060304494621503488 4586 blurred 7/8
6060464300132192256 1243 blurred 7/8
6070308228636161024 497 blurred 7/8
6075082142544347136 883 blurred 7/8
6079540896511331328 876 blurred 7/8
6080549770230814720 1430 blurred 7/8
608739441971232768 1294 blurred 7/8
6088219184445366272 2837 blurred 7/8
6099040177256252416 1992 blurred 7/8
6100129893466544128 1458 blurred 7/8
6106678441397578752 1472 blurred 7/8
6107131511365442560 1360 blurred 7/8
6109504556422812672 1748 blurred 7/8
6121634486357024768 469 blurred 7/8
6122780630800956416 770 blurred 7/8
6130022400437080064 653 blurred 7/8
61300653646586880 710 blurred 7/8
6133617003336270848 1573 blurred 7/8
613369281880754176 1921 blurred 7/8
6138506454016943104 5553 blurred 7/8
6146654947086270464 2251 blurred 7/8
6153963796935536640 1605 blurred 7/8
6159778420283956224 3223 blurred 7/8
6160075248927657984 2728 blurred 7/8
6166343501210888192 1513 blurred 7/8
6167114583461348352 4778 blurred 7/8
6169734704895608832 686 blurred 7/8
6170477456823671808 3246 blurred 7/8
6172059328438984704 807 blurred 7/8
6173957884627014656 778 blurred 7/8
6177454278484415488 3839 blurred 7/8
6192728211139277824 1892 blurred 7/8
6200629357387848704 3801 blurred 7/8
6200911850595899392 3431 blurred 7/8
6204240192085179392 814 blurred 7/8
620502336912311296 1626 blurred 7/8
6210327989324607488 857 blurred 7/8
6211490930994627584 1975 blurred 7/8
6220584061477781504 3535 blurred 7/8
6224119309436972032 764 blurred 7/8
6227339171134320640 3309 blurred 7/8
6239817375101314048 3559 blurred 7/8
6245872500024467456 1152 blurred 7/8
624601328829545472 1837 blurred 7/8
62518241056231424 1054 blurred 7/8
6252411649155701760 4378 blurred 7/8
6259667963601154048 2487 blurred 7/8
6260097046816768 460 blurred 7/8
6260293831924917248 954 blurred 7/8
626230495071788032 553 blurred 7/8
6264072689459914752 909 blurred 7/8
626604974544913408 1394 blurred 7/8
6267986141721877504 1680 blurred 7/8
6284749790561800192 614 blurred 7/8
6286896074044138496 2851 blurred 7/8
6299170125078157312 791 blurred 7/8
6301097017215337472 601 blurred 7/8
6301226546663811072 980 blurred 7/8
6302865934989712384 1155 blurred 7/8
6315236596826602496 4009 blurred 7/8
6317699414164690944 2648 blurred 7/8
6318078474872201216 2698 blurred 7/8
6332078074112514048 2187 blurred 7/8
6333542673359028224 2580 blurred 7/8
6342431177985553408 1490 blurred 7/8
6344797903939822592 486 blurred 7/8
6349807718672587776 1291 blurred 7/8
6350033809442358272 4135 blurred 7/8
6350490159361656832 816 blurred 7/8
6352506186410483712 1224 blurred 7/8
6353220611427055616 5000 blurred 7/8
6357036638583787520 996 blurred 7/8
635711994813401088 2227 blurred 7/8
6361176517902632960 3322 blurred 7/8
6362493788990801920 3568 blurred 7/8
6372388439867649024 940 blurred 7/8
6382546021077854208 720 blurred 7/8
6395632249091508224 1074 blurred 7/8
640337183197756416 543 blurred 7/8
6405575229453108224 1068 blurred 7/8
6419567868623452160 2206 blurred 7/8
6423046096036128768 2352 blurred 7/8
6424521689766114304 2184 blurred 7/8
6433033838637558784 2400 blurred 7/8
6437023285709158400 1850 blurred 7/8
643703253697609728 2708 blurred 7/8
6441259150099694592 2673 blurred 7/8
6442827198552859648 857 blurred 7/8
644725784653419520 1177 blurred 7/8
6455190990527912960 3511 blurred 7/8
6469922008026193920 2822 blurred 7/8
6470106645521678336 867 blurred 7/8
6472993718400888832 816 blurred 7/8
6473825763022918656 490 blurred 7/8
6476967226984483840 5392 blurred 7/8
6477162252486460416 3946 blurred 7/8
6479154684536038400 1209 blurred 7/8
6479908798144640000 3514 blurred 7/8
6483896627265568768 797 blurred 7/8
6484506268757082112 2157 blurred 7/8
6491887425055489024 2297 blurred 7/8
6503831687537799168 491 blurred 7/8
6504543591969410048 600 blurred 7/8
6507327890104012800 1636 blurred 7/8
6509850072376500224 999 blurred 7/8
6517029914264553472 2471 blurred 7/8
6517866333602391040 633 blurred 7/8
652224831090263040 654 blurred 7/8
652483999916947456 620 blurred 7/8
6528425310681242624 1278 blurred 7/8
6532566458236824576 2948 blurred 7/8
6533566793221797888 469 blurred 7/8
6537194346470770688 5366 blurred 7/8
6539602023805723648 1732 blurred 7/8
6542087114625561600 375 blurred 7/8
6543464337246222336 1467 blurred 7/8
6543853971766288384 3427 blurred 7/8
6547066335004325888 905 blurred 7/8
6549427308502688768 764 blurred 7/8
6551269439983469568 2068 blurred 7/8
655179320799827968 1093 blurred 7/8
6555717755733968896 1686 blurred 7/8
6555991690541847552 821 blurred 7/8
6558529057446575104 1434 blurred 7/8
6559792639036173312 470 blurred 7/8
6562205842251617280 1169 blurred 7/8
6568171095975401472 2914 blurred 7/8
6574409708511514624 549 blurred 7/8
6574886446297084928 1181 blurred 7/8
6578686474664508416 2242 blurred 7/8
6596210223898252288 1292 blurred 7/8
6599788704283718656 1301 blurred 7/8
6607103903000671232 2138 blurred 7/8
6612625491201600512 3457 blurred 7/8
6619554861243663360 1403 blurred 7/8
6620158498371961856 595 blurred 7/8
6623650828695395328 521 blurred 7/8
662375318419477504 727 blurred 7/8
6624368876951173120 4447 blurred 7/8
663321471347743744 724 blurred 7/8
6633437703060745216 1452 blurred 7/8
6640523591472136192 415 blurred 7/8
6643987493793575936 1070 blurred 7/8
6647305799962075136 1922 blurred 7/8
6650296807881549824 1163 blurred 7/8
6655881814197893120 1299 blurred 7/8
6656128763875088384 1321 blurred 7/8
6663636510759479296 3724 blurred 7/8
6666831626070784000 3040 blurred 7/8
6667017811792798720 652 blurred 7/8
6679527259726438400 1652 blurred 7/8
6680658033652122624 590 blurred 7/8
6681793430396796928 1132 blurred 7/8
6682023405027737600 689 blurred 7/8
6686252513166230528 3111 blurred 7/8
6687358837510318080 851 blurred 7/8
668825414510704640 3730 blurred 7/8
6688643954108292096 1648 blurred 7/8
6692301477888604160 3404 blurred 7/8
66927968052674560 652 blurred 7/8
6693752937735937024 1996 blurred 7/8
669479940176734208 4297 blurred 7/8
6705871341360007168 2050 blurred 7/8
6708602712154158080 1724 blurred 7/8
6709164561757359104 1005 blurred 7/8
6710172562097854464 423 blurred 7/8
6714754742939543552 513 blurred 7/8
6719952788021918720 2026 blurred 7/8
6723018380053368832 2153 blurred 7/8
6726534693559394304 3853 blurred 7/8
6735198416694119424 1173 blurred 7/8
6747989119554955264 893 blurred 7/8
675106697964575744 420 blurred 7/8
6752417387551244288 718 blurred 7/8
6757938801205462016 3714 blurred 7/8
676014521229050880 765 blurred 7/8
6761780464169587712 897 blurred 7/8
6767735742408675328 859 blurred 7/8
6770671477962015744 468 blurred 7/8
6771939685590164480 1050 blurred 7/8
6775651022577040384 1451 blurred 7/8
6783907678236272640 1595 blurred 7/8
6784854586801760256 5261 blurred 7/8
6788354816133537792 570 blurred 7/8
6792618366619029504 993 blurred 7/8
6793082738065160192 754 blurred 7/8
6793950384592427008 909 blurred 7/8
6794259221094311936 1347 blurred 7/8
6799280965816736768 1307 blurred 7/8
6802310062009306112 886 blurred 7/8
6803145797366575104 3223 blurred 7/8
6813233487906223104 609 blurred 7/8
6817739548751891456 2315 blurred 7/8
6823792688816163840 1072 blurred 7/8
6828075066716371968 4829 blurred 7/8
6828697380914339840 2746 blurred 7/8
682903932817078272 5395 blurred 7/8
6830373343964354560 2043 blurred 7/8
6831646426435784704 2328 blurred 7/8
6832893669483673600 677 blurred 7/8
6841418569758735360 845 blurred 7/8
6842840769238083584 762 blurred 7/8
6844110718051886080 2548 blurred 7/8
6845783549335993344 1954 blurred 7/8
6848009425282733056 540 blurred 7/8
6849353451019364352 1114 blurred 7/8
6853800423507200000 3266 blurred 7/8
6854055593985751040 1063 blurred 7/8
685433461570088960 1047 blurred 7/8
6858064977439756288 845 blurred 7/8
686481468066680832 2004 blurred 7/8
6866188372855277568 3811 blurred 7/8
6867408835680983040 1383 blurred 7/8
687702291629387776 1265 blurred 7/8
6888297914858900480 792 blurred 7/8
6894215225544292352 1359 blurred 7/8
6910072691432295424 4676 blurred 7/8
6913898051002691584 1114 blurred 7/8
6914998767057083392 4616 blurred 7/8
6919517271759259648 1859 blurred 7/8
6924669795730930688 4255 blurred 7/8
6928137419870067712 610 blurred 7/8
6931108106304746496 436 blurred 7/8
6935581687663941632 4989 blurred 7/8
6938711647402734592 2552 blurred 7/8
6941658141243676672 1910 blurred 7/8
6948254562481960960 1054 blurred 7/8
6949664915880827904 2685 blurred 7/8
694972620957758464 1343 blurred 7/8
6954601086410730496 1704 blurred 7/8
6955985538555382784 4978 blurred 7/8
6960943458978546688 577 blurred 7/8
6965317234867693568 533 blurred 7/8
6969041035687089152 2371 blurred 7/8
6971769812491266048 3938 blurred 7/8
6975150574126340096 3547 blurred 7/8
6977278028171183104 814 blurred 7/8
6978365627224652800 604 blurred 7/8
6979420533989702656 953 blurred 7/8
6981581270731863040 844 blurred 7/8
699926223532172288 524 blurred 7/8
702913115622573056 1186 blurred 7/8
7045440552615685120 1281 blurred 7/8
7046032050067954688 3311 blurred 7/8
7050093028608036864 724 blurred 7/8
7052179686362511360 1518 blurred 7/8
705438337436667904 571 blurred 7/8
7056739737685478400 1556 blurred 7/8
7059070004741658624 1676 blurred 7/8
7066501961179232256 780 blurred 7/8
7076377415866345472 2844 blurred 7/8
7083545357218661376 784 blurred 7/8
7084143380071820288 1712 blurred 7/8
7087007881920087040 2564 blurred 7/8
7094340460991971328 753 blurred 7/8
7096251388649625600 1127 blurred 7/8
7102289105217128448 1337 blurred 7/8
7104162795173058560 3024 blurred 7/8
7107524792770414592 2592 blurred 7/8
7108607687433251840 1157 blurred 7/8
7109638044486630400 2251 blurred 7/8
711031863647531008 392 blurred 7/8
7112356978276396032 2008 blurred 7/8
7113655316954804224 1794 blurred 7/8
7115953010469632000 3072 blurred 7/8
7122048666760876032 2893 blurred 7/8
713296357516721152 1930 blurred 7/8
7135526494561181696 3561 blurred 7/8
7141494470293030912 5192 blurred 7/8
7145878066510607360 561 blurred 7/8
715165353456768000 504 blurred 7/8
7155435966971922432 3859 blurred 7/8
7157912188733271040 2029 blurred 7/8
7160126459065229312 2696 blurred 7/8
7160802755495044096 1609 blurred 7/8
7166036976965470208 5116 blurred 7/8
7168219625131465728 914 blurred 7/8
7170663996739763200 4608 blurred 7/8
7177937059778473984 378 blurred 7/8
7184093672791822336 1348 blurred 7/8
7187644940684587008 1728 blurred 7/8
7197053929699902464 2311 blurred 7/8
7199866729452319744 1192 blurred 7/8
7203463986011591680 872 blurred 7/8
7207350306672077824 1793 blurred 7/8
721133925034072064 1181 blurred 7/8
7211569312682646528 7250 blurred 7/8
7215170196057772032 869 blurred 7/8
7218942413978027008 1082 blurred 7/8
7223729044964613120 1537 blurred 7/8
7224944625014671360 1672 blurred 7/8
7230258555082313728 612 blurred 7/8
7237435029703687168 1754 blurred 7/8
7247247638441399296 905 blurred 7/8
7252859377763464192 1224 blurred 7/8
7253846355656213504 2300 blurred 7/8
7259066013819706368 4038 blurred 7/8
7260641761299102720 1509 blurred 7/8
7264726130738791424 624 blurred 7/8
7266099769949424640 3070 blurred 7/8
7271404923826906112 484 blurred 7/8
7281085640858259456 1376 blurred 7/8
7287291889712943104 445 blurred 7/8
7289095078925453312 4217 blurred 7/8
7290905373210268672 1919 blurred 7/8
7291721427683377152 2123 blurred 7/8
7293209402684328960 1310 blurred 7/8
7297341503294572544 1664 blurred 7/8
7306966836979644416 839 blurred 7/8
7310264366801392640 1754 blurred 7/8
7318149705759016960 788 blurred 7/8
7322744488867008512 908 blurred 7/8
7327474222793835520 1472 blurred 7/8
7330568037171985408 601 blurred 7/8
733418744244580352 2515 blurred 7/8
7337650357933359104 2614 blurred 7/8
7338699087147395072 1186 blurred 7/8
7341614013167731712 608 blurred 7/8
7342285584738804736 2768 blurred 7/8
7347268822918953984 917 blurred 7/8
7352679073216229376 3784 blurred 7/8
7355648440863952896 928 blurred 7/8
7356491749328023552 729 blurred 7/8
7359518859294583808 3045 blurred 7/8
736377164406112256 870 blurred 7/8
7363850435511074816 1931 blurred 7/8
7366913562216396800 955 blurred 7/8
7378222152422511616 584 blurred 7/8
7380368394126844928 1181 blurred 7/8
7381472482815125504 2067 blurred 7/8
7385037272869395456 2537 blurred 7/8
7386572794981766144 3705 blurred 7/8
7389428399415838720 763 blurred 7/8
7389440771743287296 4870 blurred 7/8
7402519583445508096 751 blurred 7/8
741146475504364544 2616 blurred 7/8
7411820522103758848 1950 blurred 7/8
7412283730451208192 2165 blurred 7/8
7414356613705948160 726 blurred 7/8
7417652684326412288 3588 blurred 7/8
7424821715913102336 914 blurred 7/8
7432615830907510784 3827 blurred 7/8
7439625596896903168 3345 blurred 7/8
7450771558257063936 4487 blurred 7/8
7456422423576608768 2925 blurred 7/8
7458677961335250944 5600 blurred 7/8
7462795996523117568 1611 blurred 7/8
7465787363031949312 652 blurred 7/8
7466284174749054976 1620 blurred 7/8
7468346726708696064 3075 blurred 7/8
7468435812713370624 563 blurred 7/8
7469447699873419264 2363 blurred 7/8
7476180503115248640 3424 blurred 7/8
7479432661370121216 858 blurred 7/8
7481535696251346944 505 blurred 7/8
7482941462423830528 2663 blurred 7/8
7484245827863601152 1243 blurred 7/8
7486063153956395008 1002 blurred 7/8
7486628229267795968 2186 blurred 7/8
7495058886190744576 534 blurred 7/8
7497530324942833664 507 blurred 7/8
7498345101664100352 497 blurred 7/8
75007813111842816 539 blurred 7/8
7502259363615572992 2276 blurred 7/8
7509010690262278144 912 blurred 7/8
7513419494709469184 803 blurred 7/8
7516247514131743744 1357 blurred 7/8
7517137481234142208 1012 blurred 7/8
7523707374998597632 666 blurred 7/8
7528073997059986432 716 blurred 7/8
7529238315274401792 734 blurred 7/8
7531545394597437440 3734 blurred 7/8
7539230572940217344 488 blurred 7/8
7544144771402411008 3424 blurred 7/8
7548588104473903104 867 blurred 7/8
7556812713340972032 666 blurred 7/8
7557265986072489984 1447 blurred 7/8
7559499737759474688 425 blurred 7/8
7568487398948896768 5605 blurred 7/8
7571879419821184000 1691 blurred 7/8
7572324084374208512 5431 blurred 7/8
7577550190042199040 5258 blurred 7/8
7578511622102915072 1378 blurred 7/8
7579963097675626496 604 blurred 7/8
7591259273991397376 948 blurred 7/8
7599374793001011200 1521 blurred 7/8
7600283734640836608 3872 blurred 7/8
7601606555093191680 2904 blurred 7/8
7603274106703967232 5918 blurred 7/8
7614837329873653760 1064 blurred 7/8
7617219969878257664 1628 blurred 7/8
7621771653484141568 717 blurred 7/8
7622500801805499392 2987 blurred 7/8
7623810616769891328 1876 blurred 7/8
7624544231088100352 1887 blurred 7/8
7626131584524881920 2756 blurred 7/8
7637123172152689664 4860 blurred 7/8
7638235120280479744 2287 blurred 7/8
7639715685848385536 2620 blurred 7/8
7641139112829749248 4370 blurred 7/8
7642735179955499008 610 blurred 7/8
765386855912780800 680 blurred 7/8
7657320788954836992 837 blurred 7/8
7658670004131569664 5152 blurred 7/8
7659150916017969152 1770 blurred 7/8
7663365749395986432 4016 blurred 7/8
7667725571922144256 1770 blurred 7/8
7673306757536708608 1695 blurred 7/8
7680541195211922432 1146 blurred 7/8
7693894100955204608 1726 blurred 7/8
7701056702933362688 1022 blurred 7/8
7705570946507950080 5211 blurred 7/8
7706432662269396992 668 blurred 7/8
7706458232340535296 591 blurred 7/8
771280574895814656 3320 blurred 7/8
7716152796716076032 1856 blurred 7/8
7716323007373282304 1729 blurred 7/8
7719591353349576704 589 blurred 7/8
7732524921580791808 513 blurred 7/8
7732793876853196800 3040 blurred 7/8
7741664565214566400 3699 blurred 7/8
7748167167945011200 1120 blurred 7/8
7753330435923420160 598 blurred 7/8
7768196072821659648 2065 blurred 7/8
777106821355770880 703 blurred 7/8
7772803714475491328 1779 blurred 7/8
777412559157699584 2184 blurred 7/8
777535963859003392 1061 blurred 7/8
7778437184261155840 663 blurred 7/8
7780495129615598592 910 blurred 7/8
7787823054602317824 2121 blurred 7/8
7795641212430885888 3077 blurred 7/8
7796245089108752384 1399 blurred 7/8
779909307975723008 1452 blurred 7/8
7804558427797936128 1063 blurred 7/8
7807135888067610624 938 blurred 7/8
7814755843003509760 5260 blurred 7/8
7815336874119869440 2866 blurred 7/8
7825892810310617088 1149 blurred 7/8
7834150571368146944 3757 blurred 7/8
7834956102507902976 2042 blurred 7/8
7845805659196675072 3320 blurred 7/8
7845927282206784512 3398 blurred 7/8
7850206718473229312 1552 blurred 7/8
7858115311528306688 4043 blurred 7/8
7861330458389679104 740 blurred 7/8
7868691655577049088 1801 blurred 7/8
7872331431409262592 2798 blurred 7/8
7872570910388137984 2718 blurred 7/8
7874594393364859904 841 blurred 7/8
7881615413981009920 1572 blurred 7/8
7890246342020774912 1115 blurred 7/8
7892936303979510784 1908 blurred 7/8
7898588441303663616 749 blurred 7/8
790185328064596992 2685 blurred 7/8
7902723979904746496 1023 blurred 7/8
7906217626104247296 444 blurred 7/8
7913447314985442304 2016 blurred 7/8
7920575492481315840 536 blurred 7/8
7925049653488348160 3057 blurred 7/8
7927793876295664640 2951 blurred 7/8
7931982628140099584 411 blurred 7/8
7936156628191638528 863 blurred 7/8
7937704459284690944 6124 blurred 7/8
793828185835702272 1486 blurred 7/8
7940328362071511040 609 blurred 7/8
7948891796095562752 954 blurred 7/8
7953483935378277376 2011 blurred 7/8
7955472131345197056 4356 blurred 7/8
7957863842091722752 509 blurred 7/8
7963617552440422400 901 blurred 7/8
796588397684579328 1643 blurred 7/8
7968447705942190080 5878 blurred 7/8
7969436746887254016 1879 blurred 7/8
7973893591385394176 736 blurred 7/8
7987072312771996672 780 blurred 7/8
7999661625444226048 2446 blurred 7/8
8006849868794051584 1887 blurred 7/8
8007560764910713856 1672 blurred 7/8
8012079427645897728 2995 blurred 7/8
8012540798532012032 1683 blurred 7/8
8019837495386549248 2894 blurred 7/8
8020490427898881024 1122 blurred 7/8
8023098835187452928 1099 blurred 7/8
8031284550627033088 2407 blurred 7/8
8039087329108623360 1324 blurred 7/8
8039512646738899968 6863 blurred 7/8
8041113577713981440 3032 blurred 7/8
8042996550810451968 3226 blurred 7/8
8052088037755156480 649 blurred 7/8
8055308359116249088 682 blurred 7/8
8055703051429822464 3932 blurred 7/8
8061469481538082816 825 blurred 7/8
8066892424664327168 896 blurred 7/8
806859856939537408 2958 blurred 7/8
8070833207463079936 1583 blurred 7/8
8072457152145944576 1224 blurred 7/8
8074516636227950592 971 blurred 7/8
8074883860559953920 596 blurred 7/8
8075930306778287104 3101 blurred 7/8
8078051236256399360 498 blurred 7/8
8080044204621353984 623 blurred 7/8
8087481642278794240 2954 blurred 7/8
8088009628318290944 480 blurred 7/8
8088113963144531968 3000 blurred 7/8
808905487089307648 3153 blurred 7/8
8092901325088882688 852 blurred 7/8
8096436483405729792 1615 blurred 7/8
8098192805110487040 3924 blurred 7/8
8099930594531734528 1565 blurred 7/8
8101252720972163072 995 blurred 7/8
8106139529672556544 2422 blurred 7/8
8116176650736387072 1454 blurred 7/8
8118331509876009984 3633 blurred 7/8
812164264745405440 1143 blurred 7/8
8121829395369808896 585 blurred 7/8
8122212765210070016 1668 blurred 7/8
8125796720850707456 3574 blurred 7/8
8132058272493848576 1250 blurred 7/8
8136605026387505152 1809 blurred 7/8
8137950868425977856 3206 blurred 7/8
8138621661723386880 2590 blurred 7/8
8140424496953398272 2834 blurred 7/8
8145723369459984384 3691 blurred 7/8
8146500459660140544 1819 blurred 7/8
8147397098221886464 572 blurred 7/8
8148323719396560896 2358 blurred 7/8
8150625190747127808 2565 blurred 7/8
8163750127140547584 658 blurred 7/8
8164633356187792384 1758 blurred 7/8
8167571968575311872 1485 blurred 7/8
8172028254392224768 1214 blurred 7/8
8174240406654993408 3446 blurred 7/8
8183985377952047104 549 blurred 7/8
8185499694229510144 3300 blurred 7/8
8190970754541664256 2266 blurred 7/8
8200301663964747776 893 blurred 7/8
8222324669340015616 1855 blurred 7/8
8227095155393422336 597 blurred 7/8
8235468421985021952 708 blurred 7/8
8237283327941712896 1527 blurred 7/8
824108230658086912 3844 blurred 7/8
8241343359176322048 801 blurred 7/8
8246739384855281664 832 blurred 7/8
8247885556139448320 2481 blurred 7/8
8254549843803755520 845 blurred 7/8
8255765483755558912 531 blurred 7/8
8259424468949944320 775 blurred 7/8
8263924314290311168 485 blurred 7/8
8267247006232705024 998 blurred 7/8
8273863547149173760 794 blurred 7/8
827515802224172032 5429 blurred 7/8
82868814936020992 613 blurred 7/8
8295239034714506240 1354 blurred 7/8
8297148597452867584 906 blurred 7/8
8298174296821687296 1607 blurred 7/8
8298943529284700160 1407 blurred 7/8
8313087475477471232 766 blurred 7/8
8315806563994131456 1240 blurred 7/8
8317549655975197696 1796 blurred 7/8
8322293994584877056 3719 blurred 7/8
8325316966179534848 970 blurred 7/8
8339425600075744256 540 blurred 7/8
8346432698176583680 578 blurred 7/8
8349197154834262016 4282 blurred 7/8
8351657417008162816 1914 blurred 7/8
8355372088650387456 760 blurred 7/8
8359699598934568960 1811 blurred 7/8
836228302293121024 2324 blurred 7/8
8365317754047504384 608 blurred 7/8
8377378287866121216 683 blurred 7/8
8381034419768317952 1127 blurred 7/8
8385271787443101696 1134 blurred 7/8
8387138165462897664 1521 blurred 7/8
8395532090394976256 1029 blurred 7/8
8397032367400371200 2680 blurred 7/8
840022230444677120 4078 blurred 7/8
8407157404728458240 477 blurred 7/8
8417839507232962560 854 blurred 7/8
8430414855190325248 592 blurred 7/8
843643510603570176 3054 blurred 7/8
8439967194971521024 1046 blurred 7/8
8446396057371797504 883 blurred 7/8
8453834597782663168 2943 blurred 7/8
8457176296708281344 2187 blurred 7/8
846157665260423168 1103 blurred 7/8
8464111901035160576 2038 blurred 7/8
8468130688213938176 1860 blurred 7/8
8476282283147264000 918 blurred 7/8
847789050711649280 1422 blurred 7/8
8480902225648156672 507 blurred 7/8
8489544624725376000 829 blurred 7/8
8502237307452060672 2459 blurred 7/8
8505802056765379584 515 blurred 7/8
8508876950064870400 1530 blurred 7/8
8508887699441487872 3172 blurred 7/8
8512547148090169344 5660 blurred 7/8
8515288348330437632 3231 blurred 7/8
8516575841437066240 1237 blurred 7/8
8521982932689996800 1063 blurred 7/8
8523174585136952320 731 blurred 7/8
8523471398072954880 443 blurred 7/8
8526958840945716224 1687 blurred 7/8
852823067548854272 1613 blurred 7/8
8531340291935476736 1631 blurred 7/8
853580630523896832 4446 blurred 7/8
8536653261387446272 3149 blurred 7/8
8540765999663491072 3129 blurred 7/8
8542861151281484800 2263 blurred 7/8
8545726270616828928 2123 blurred 7/8
8557899205649064960 1061 blurred 7/8
8558972080324740096 2060 blurred 7/8
8561178272315811840 3163 blurred 7/8
8578614334273348608 3333 blurred 7/8
8579955132278254592 5552 blurred 7/8
8582563474968174592 2460 blurred 7/8
8583324372717838336 2968 blurred 7/8
8583641917149062144 1066 blurred 7/8
8584452947095972864 3568 blurred 7/8
8584471092994601984 3504 blurred 7/8
8585481296066830336 474 blurred 7/8
8587028758274234368 683 blurred 7/8
8590415532353275904 3648 blurred 7/8
8591300300787079168 4215 blurred 7/8
8619897995566693376 629 blurred 7/8
8625348067823102976 378 blurred 7/8
8625830813285793792 1387 blurred 7/8
8636603813767044096 4186 blurred 7/8
8637719550429069312 453 blurred 7/8
8640767690200918016 4212 blurred 7/8
8641541752306636800 741 blurred 7/8
8645540505314508800 966 blurred 7/8
8667988102258404352 1443 blurred 7/8
8668507800120905728 3951 blurred 7/8
8673483774585267200 356 blurred 7/8
8679750345931596800 3173 blurred 7/8
86814998003156992 1159 blurred 7/8
8682172422380681216 3402 blurred 7/8
868247249267119104 2624 blurred 7/8
8684610092876047360 1499 blurred 7/8
8684815817561294848 1422 blurred 7/8
8690596867464616960 428 blurred 7/8
8697491861238465536 2300 blurred 7/8
8701427756838426624 2335 blurred 7/8
8706930267066214400 494 blurred 7/8
8706947448378737664 765 blurred 7/8
8708372539500234752 1869 blurred 7/8
8711797877976583168 760 blurred 7/8
8719687991873300480 437 blurred 7/8
872530543528377344 3233 blurred 7/8
8730458599544995840 651 blurred 7/8
873055430742851584 3651 blurred 7/8
8745786221917715456 2797 blurred 7/8
8745870777491031040 1517 blurred 7/8
8751541461732120576 890 blurred 7/8
8752992160688861184 714 blurred 7/8
8753119751696910336 1531 blurred 7/8
8757813023087956992 799 blurred 7/8
8776993747753276416 2773 blurred 7/8
8779811649810074624 1433 blurred 7/8
8793239803886318592 1751 blurred 7/8
8799361252793345024 2206 blurred 7/8
8800041271079996416 524 blurred 7/8
8802620175557335040 4045 blurred 7/8
8804514498666781696 552 blurred 7/8
880545250635965440 1747 blurred 7/8
8808437138570534912 1640 blurred 7/8
8810929505067924480 4344 blurred 7/8
8815064004364600320 504 blurred 7/8
8818088011995490304 683 blurred 7/8
8823449260019693568 1603 blurred 7/8
8826673516456911872 3959 blurred 7/8
8832713491449381888 2373 blurred 7/8
8836405007463631872 2464 blurred 7/8
8844571401358715904 3751 blurred 7/8
8844761056327114752 1112 blurred 7/8
8845067335678698496 3183 blurred 7/8
8851756723900360704 2889 blurred 7/8
8855860571526148096 2771 blurred 7/8
8863506284114951168 754 blurred 7/8
8864078526337595392 3332 blurred 7/8
8866958747508757504 1171 blurred 7/8
8867617156308559872 719 blurred 7/8
8875538864333669376 647 blurred 7/8
8878519391343001600 768 blurred 7/8
8880013087296301056 473 blurred 7/8
888096679209910272 500 blurred 7/8
8884275886499158016 2023 blurred 7/8
8889728085540228096 863 blurred 7/8
8902664862263098368 2721 blurred 7/8
8905487378698827776 1800 blurred 7/8
8905584188265858048 865 blurred 7/8
8905756557675901952 906 blurred 7/8
8907276349715271680 5586 blurred 7/8
8907694169381749760 3231 blurred 7/8
8910670273720186880 1631 blurred 7/8
8913041789436058624 4402 blurred 7/8
8913451669453869056 1589 blurred 7/8
8921036362815516672 584 blurred 7/8
892339031505646592 2064 blurred 7/8
8923925191981245440 3401 blurred 7/8
892685352170148864 863 blurred 7/8
8934128477855005696 2228 blurred 7/8
8938523271714203648 560 blurred 7/8
8942477728988636160 815 blurred 7/8
8944668819623701504 2343 blurred 7/8
8946550270089573376 6602 blurred 7/8
895114048690797568 1288 blurred 7/8
8958088426020274176 458 blurred 7/8
8962341225589646336 894 blurred 7/8
8969376136401048576 2095 blurred 7/8
8971125572851734528 2186 blurred 7/8
8974955871246097408 577 blurred 7/8
8979217856320947200 465 blurred 7/8
8980074013142030336 1784 blurred 7/8
8981403641357851648 873 blurred 7/8
8985075633129758720 1358 blurred 7/8
8985977154066544640 1312 blurred 7/8
8987165179734514688 446 blurred 7/8
8989492305555333120 813 blurred 7/8
899090109210758144 665 blurred 7/8
8993931822843293696 2793 blurred 7/8
8996247637760751616 1694 blurred 7/8
9000233759616992256 2640 blurred 7/8
9007067188476318720 3588 blurred 7/8
9011617220157985792 2418 blurred 7/8
901331261352268800 1192 blurred 7/8
9014374280212386816 1755 blurred 7/8
9015845640970636288 3103 blurred 7/8
9016128355218818048 1213 blurred 7/8
9019019474141681664 840 blurred 7/8
9021984250167485440 3070 blurred 7/8
9029889909396110336 434 blurred 7/8
9031153756019052544 2400 blurred 7/8
9036356450448217088 1023 blurred 7/8
904244930609927168 5649 blurred 7/8
9043331679371589632 2207 blurred 7/8
904435146052755456 1166 blurred 7/8
9050025987641177088 2333 blurred 7/8
905087085374810112 1032 blurred 7/8
9056195583233487872 805 blurred 7/8
9062931611496609792 2238 blurred 7/8
9072501235923011584 704 blurred 7/8
9078116182412161024 556 blurred 7/8
9078647132403106816 927 blurred 7/8
9081599367663457280 387 blurred 7/8
908176535956415488 2037 blurred 7/8
9081864636333611008 1317 blurred 7/8
9087566262512315392 1417 blurred 7/8
909167339062886400 3835 blurred 7/8
9094324115685152768 661 blurred 7/8
9101617477551268864 2208 blurred 7/8
9101925907184941056 3044 blurred 7/8
9108397834052249600 995 blurred 7/8
9111874842748029952 2781 blurred 7/8
9112687344308113408 678 blurred 7/8
9114684498383150080 2053 blurred 7/8
9118068506727233536 3918 blurred 7/8
9123677066931858432 1201 blurred 7/8
9125047062357741568 3250 blurred 7/8
9131838482306608128 4143 blurred 7/8
9134591723174381568 1580 blurred 7/8
9135081819605856256 1080 blurred 7/8
9144604562733341696 2289 blurred 7/8
9149262437185633280 4050 blurred 7/8
9149686336354030592 651 blurred 7/8
9152223494877590528 1025 blurred 7/8
9153232710821218304 3013 blurred 7/8
9153680723392539648 1117 blurred 7/8
9165322945789541376 3209 blurred 7/8
9166341472389960704 1291 blurred 7/8
9168762012296900608 3017 blurred 7/8
9178405337901385728 3934 blurred 7/8
9180705239034324992 962 blurred 7/8
9182205112309803008 1306 blurred 7/8
9183982994448528384 2778 blurred 7/8
918602806637404160 853 blurred 7/8
9189766430902149120 2098 blurred 7/8
91912419651831808 1383 blurred 7/8
919799076111490048 1335 blurred 7/8
9200090849139937280 3267 blurred 7/8
9206156061784786944 2313 blurred 7/8
9209487589581664256 410 blurred 7/8
9217674360009793536 991 blurred 7/8
9219986985568001024 1217 blurred 7/8
9222219413018029056 341 blurred 7/8
9222939119019650048 1004 blurred 7/8
927622338111302656 829 blurred 7/8
933913038785267712 872 blurred 7/8
936895356502861824 1201 blurred 7/8
937807806144814080 1357 blurred 7/8
939552173823181824 1250 blurred 7/8
949434628117823488 1839 blurred 7/8
949913286580953088 580 blurred 7/8
951844236891288576 1206 blurred 7/8
954137374800730112 2146 blurred 7/8
957099045687910400 442 blurred 7/8
961831278215592960 966 blurred 7/8
963992304707775488 1067 blurred 7/8
96435215704790016 962 blurred 7/8
964697209696104448 941 blurred 7/8
968000800158916608 3862 blurred 7/8
971004706638910464 2016 blurred 7/8
976418486443863040 1383 blurred 7/8
981518378244805632 1444 blurred 7/8
981562101160194048 514 blurred 7/8
983127258243392512 614 blurred 7/8
985415174606578688 663 blurred 7/8
986510892964084736 3732 blurred 7/8
996035384017905664 861 blurred 7/8
999613437880043520 1368 blurred 7/8
1047101438801002496 1208 cut short
1072626341509225472 1180 cut short
116155715173207040 2346 cut short
1483501872085358592 676 cut short
1643153117552944128 2599 cut short
1710487507897344000 3277 cut short
1800041683009102848 1965 cut short
1905246540719276032 2733 cut short
2085152832097336320 3228 cut short
2385512691468259328 1281 cut short
2451742381055605760 1781 cut short
2476188157766182912 1376 cut short
2645113618806175744 3873 cut short
2720532261273430016 624 cut short
3502939345931358208 1122 cut short
3523740994594097152 998 cut short
3568559742698022912 1934 cut short
4349350374404634624 1006 cut short
4409983095793261568 2967 cut short
4514342888011310080 425 cut short
4638665779576617984 1203 cut short
4772568817772589056 409 cut short
5011204165198895104 1995 cut short
5115431875380848640 2845 cut short
5248486376730132480 543 cut short
530709794638296064 468 cut short
5346440416892391424 1799 cut short
5410941111864208384 876 cut short
5421436713319264256 2547 cut short
549570088489564160 2498 cut short
5778943809565758464 3557 cut short
6030833194226936832 1500 cut short
6138075732167738368 3085 cut short
6147929213722126336 1341 cut short
6147987946794223616 2570 cut short
6241598590766751744 544 cut short
6275185471392247808 2246 cut short
6412706351393330176 881 cut short
6470224358541530112 649 cut short
6485138030295429120 2488 cut short
6486290150429710336 1311 cut short
6494673090056935424 2491 cut short
6526614519581218816 808 cut short
6788759200402088960 497 cut short
7028035460272516096 1399 cut short
7264893289078366208 2489 cut short
7302761378376101888 563 cut short
7890251903339128832 4538 cut short
7903010344422286336 2447 cut short
8011362367600476160 1519 cut short
8019089178868627456 1359 cut short
8181894231790061568 3272 cut short
8301382234946516992 442 cut short
8946144698986873856 2994 cut short
8982171081509402624 333 cut short
9194814733475600384 1166 cut short
8353672255635537920 3401 faded
1201419929313880064 5093 glaring
158869538018427904 2883 glaring
1714777424908974080 722 glaring
2063599315707185152 2611 glaring
2204772586506942464 1795 glaring
248895574154923008 612 glaring
2551522901313087488 636 glaring
2966539524250865664 783 glaring
3239182728088840192 1150 glaring
3254771894311455744 970 glaring
4282504466159384576 1359 glaring
4359619563137225728 860 glaring
4463528446821316608 4910 glaring
4469035453528508416 2271 glaring
4634462282485956608 1196 glaring
4955978859382042624 1149 glaring
5050844187868289024 1858 glaring
5121532780866983936 636 glaring
5366974568183207936 3487 glaring
5519267424543062016 2125 glaring
5585230158661024768 1106 glaring
577916338975244288 1377 glaring
6502126242884199424 1359 glaring
6633935586069236736 896 glaring
6663905645671982080 2017 glaring
7625475534539358208 641 glaring
7901950437882283008 2142 glaring
7999997984827549696 2868 glaring
8236646691832821760 756 glaring
8286637902167510016 3939 glaring
8312058185266147328 820 glaring
8334150822518393856 2331 glaring
8594897328351726592 654 glaring
8663143006993154048 2692 glaring
8783610002441254912 2203 glaring
8866884079721742336 3190 glaring
894948982432485376 4224 glaring
8959760136692632576 464 glaring
8964629513492018176 4438 glaring
9216650799259124736 1168 glaring
1009704415228772352 492 gouged
1018756072737930240 2126 gouged
1056232066011517952 4521 gouged
1063614907280775168 2894 gouged
1078984511947203584 4222 gouged
1100284636550072320 3040 gouged
1120817041042139136 478 gouged
1129326535402836992 1038 gouged
1135439335953846272 514 gouged
1145570579328452608 670 gouged
1200281259685270528 662 gouged
1219863593703488512 1735 gouged
1269098710689789952 2427 gouged
1301017887363924992 1510 gouged
1329434332895692800 2064 gouged
1397284619142099968 1409 gouged
1414642661503643648 402 gouged
1452201040672134144 3257 gouged
146909480147223552 550 gouged
1480100389113355264 758 gouged
1487033601232028672 696 gouged
1498374743357088768 4817 gouged
150802011634831360 2571 gouged
1527891302198502400 2513 gouged
1539813872887412736 1306 gouged
1565088915793915904 928 gouged
1601968338438795264 1693 gouged
1617226841843402752 453 gouged
1619592115974220800 768 gouged
1626986888054988800 721 gouged
1632579961749353472 1681 gouged
1702618111246757888 2821 gouged
1742298765135026176 477 gouged
1835643115064725504 780 gouged
1917328283226890240 743 gouged
192511130686279680 1549 gouged
1925719811846967296 1833 gouged
1937854016013566976 514 gouged
1944059387819108352 2040 gouged
1955952038605684736 454 gouged
1984462036734357504 2050 gouged
2030022224803086336 497 gouged
206271801621510144 1139 gouged
2085099716640108544 1794 gouged
2091084363117522944 513 gouged
2152453231460239360 1419 gouged
2167413222244952064 993 gouged
2182967294834158592 1125 gouged
2225591025457944576 642 gouged
224377006923069440 2697 gouged
2274701531484837888 435 gouged
2280537314520760320 3861 gouged
2355413783551099904 3005 gouged
239089839809985536 1085 gouged
242362631625027584 517 gouged
2439680458522438656 1766 gouged
2470694179244190720 2905 gouged
2600494659732312064 557 gouged
263382081297815552 613 gouged
2638452313723945984 1403 gouged
2666982008643510272 849 gouged
2720159532801758208 647 gouged
273023553580839936 1458 gouged
2748604582667673600 469 gouged
2759339616348785664 600 gouged
2770782313441920000 1479 gouged
2797123467676746752 3650 gouged
282147243646460928 2192 gouged
2842899831275906048 4803 gouged
2878043279770380288 1328 gouged
2950119963733888000 842 gouged
2992609873544264704 1881 gouged
3000352423000060928 460 gouged
3008141132570327040 785 gouged
3098290916582853632 3106 gouged
3155080193368267776 778 gouged
3161230066644113408 5208 gouged
3166301606795957248 1187 gouged
3202203298201484288 5169 gouged
3231901780220883968 705 gouged
3234838942092460032 1629 gouged
3264923420076316672 1378 gouged
326724273370437632 4439 gouged
3277809160166977536 1888 gouged
328845338006272000 4502 gouged
3320124954433893376 1895 gouged
3404633914229370880 3015 gouged
3426235922790296576 1977 gouged
343309371738309632 1098 gouged
3437188279994560512 1756 gouged
3468204230738423808 618 gouged
3476402744740384768 2039 gouged
3478778230562206720 1695 gouged
3493047456697918464 637 gouged
3534228926063523840 920 gouged
3572915637430354944 2859 gouged
363481250083427328 1934 gouged
3635012022068936704 1581 gouged
3643968437784351744 629 gouged
3679832613354018816 3683 gouged
370294873798325248 1025 gouged
3801025054990100480 4542 gouged
3818562941569999872 2034 gouged
3841306139052405760 750 gouged
384813403040414720 1493 gouged
3860685697107272704 945 gouged
3867634793264303104 3427 gouged
3869184990685149184 3334 gouged
391337877038953472 3463 gouged
3928860165706342400 1542 gouged
4001545882639837184 561 gouged
4103191409611261952 998 gouged
4117900152519197696 654 gouged
4125905361801917440 640 gouged
4135035303972249600 961 gouged
4147175662603867136 2331 gouged
415551014563986432 1459 gouged
4161114359076136960 1212 gouged
423367387560028160 1240 gouged
4275063034361316352 708 gouged
4318084347632983040 2264 gouged
4333231723599977472 438 gouged
4363452863454412800 2365 gouged
4363932597722450944 907 gouged
4516079055098889216 3374 gouged
4518838249705077760 827 gouged
4553367699393640448 1066 gouged
4560805829817308160 1668 gouged
4561667975403237376 2369 gouged
4586521667378374656 2499 gouged
4597111238126740480 2840 gouged
466282199867036672 725 gouged
4676487284152065024 3500 gouged
4703455651294769152 1807 gouged
4735924255679980544 1403 gouged
4779033592248698880 5073 gouged
4802543616076731392 738 gouged
4813608656599397376 640 gouged
4814295546601312256 1875 gouged
4817668967140769792 954 gouged
4849642859523039232 3771 gouged
4893757755261630464 1188 gouged
4901347892000596992 1143 gouged
4917056101527286784 439 gouged
4928399155228733440 2064 gouged
4979678330684426240 1964 gouged
4988152659370473472 3395 gouged
4991695231498018816 2266 gouged
5060853707363946496 488 gouged
5074660553040799744 1534 gouged
5098546610430785536 582 gouged
5117121953341318144 2592 gouged
5138797653189452800 1831 gouged
5140121990005047296 453 gouged
5142071962100840448 5188 gouged
5173621908727688192 555 gouged
5234105571684711424 1569 gouged
5264845221302576128 996 gouged
5265400911748324352 688 gouged
5280939308387391488 1650 gouged
5287057367491831808 1467 gouged
536168842726811648 4656 gouged
5376714390280799232 2582 gouged
5412660514135681024 1559 gouged
5429900095058548736 475 gouged
543399805023507456 3142 gouged
5438988554962733056 1766 gouged
5455617520467253248 3537 gouged
5456216269520122880 3288 gouged
5472133052423353344 2311 gouged
5485407579793475584 940 gouged
551167900282763264 1368 gouged
5516582151898733568 773 gouged
5578464937665431552 2276 gouged
5634518617121786880 733 gouged
5664096893292359680 1453 gouged
5680284016645004288 686 gouged
576611336600226816 577 gouged
5861811467656709120 2175 gouged
5895714401671968768 2364 gouged
595809729259918336 450 gouged
5964123583350299648 2949 gouged
6007255617789729792 592 gouged
6018835652331183104 1092 gouged
6060249475287244800 651 gouged
6077997251999861760 526 gouged
6082644372426429440 911 gouged
6100757537584522240 3450 gouged
6114175857870518272 534 gouged
6192660273026196480 2996 gouged
6222271782497507328 704 gouged
6232865937422194688 646 gouged
6279075506709850112 5321 gouged
6281616689291264 726 gouged
6282214319007303680 4611 gouged
6337543174102494208 1857 gouged
6367542420482864128 680 gouged
6375673010729195520 2140 gouged
6389623346966775808 3104 gouged
6408618860525978624 1317 gouged
6465767036902393856 2406 gouged
6473523704697782272 3272 gouged
6545785777547064320 1932 gouged
6573647982857658368 2114 gouged
658807392990936064 1093 gouged
6599667177766595584 1126 gouged
6618236318299292672 2885 gouged
663514625961179136 1272 gouged
6635867028597492736 2176 gouged
6669244625377898496 3414 gouged
6695978790820907008 608 gouged
6697759443038703616 2022 gouged
6704221900609011712 1462 gouged
6714809548912565248 600 gouged
6749294996040631296 2889 gouged
6944475554226828288 1341 gouged
6985638139731695616 2572 gouged
7071030408391987200 3499 gouged
7123715410331326464 4747 gouged
7146537685758550016 949 gouged
7161172991068219392 2083 gouged
7184646544208391168 4083 gouged
7242218480929299456 1334 gouged
7268192610760069120 700 gouged
7282350051017324544 1749 gouged
7296375073536707584 2107 gouged
7362057534394525696 549 gouged
7391128191640390656 1165 gouged
7406780896698812416 1451 gouged
7413060134156754944 3850 gouged
7448723644405719040 1768 gouged
7452224053076564992 4503 gouged
7454685543711273984 601 gouged
7462737490268188672 2715 gouged
7468759943395088384 1228 gouged
7475524506650399744 844 gouged
7500357873092526080 2225 gouged
7516440434782092288 4894 gouged
7525065151568955392 788 gouged
7535125531369015296 573 gouged
7538227639167236096 1110 gouged
7609207450235976704 2449 gouged
7736325124430055424 1534 gouged
777619396033152000 510 gouged
7776296315591421952 1074 gouged
7777125618191115264 2866 gouged
7864998732771800064 982 gouged
7886911549855834112 2376 gouged
7890992717720778752 3589 gouged
7932024371698440192 518 gouged
794292238841500672 2698 gouged
7981962736142827520 659 gouged
7989003282981814272 5985 gouged
7996222198842620928 1777 gouged
810287890956972032 1649 gouged
8119336053808315392 358 gouged
8137273150571122688 1834 gouged
815719412261671936 589 gouged
8177032154802607104 2272 gouged
8201652965810540544 2450 gouged
8215591928038385664 1256 gouged
8247002330060508160 940 gouged
8290949464416055296 980 gouged
8337407382597395456 1340 gouged
8342475837657255936 1717 gouged
836577737396273152 507 gouged
8405661811858009088 1702 gouged
8411398053463241728 565 gouged
844358389810479104 681 gouged
8490962443034694656 3276 gouged
8492371930081707008 1948 gouged
8495344447323912192 2926 gouged
8509042137458289664 1414 gouged
85288506713282560 3040 gouged
8536947688413657088 757 gouged
8563198715736972288 3575 gouged
8583424453024157696 693 gouged
8589339791423401984 2500 gouged
8629837462673239040 2315 gouged
8730742648947106816 650 gouged
8759032804020989952 554 gouged
8776735778747872256 800 gouged
8819249525425528832 1430 gouged
8841504045995995136 3450 gouged
8875817833200706560 1679 gouged
8902485227637160960 495 gouged
9019949544797093888 1006 gouged
9022600970748069888 1315 gouged
9064376938281552896 2561 gouged
9071460714047238144 1753 gouged
9122034530981744640 845 gouged
9122744286855917568 774 gouged
937271475094093824 1022 gouged
940406220641912832 3010 gouged
952739208571188224 636 gouged
957395501193975808 596 gouged
965943613098076160 482 gouged
967873546305673216 757 gouged
969580195678128128 1064 gouged
987483389594681344 3861 gouged
1039447168398218240 1570 near stop
106020304262497280 662 near stop
1156193091716626432 892 near stop
118117781709318144 754 near stop
118391322268747776 1846 near stop
1194437879822085120 631 near stop
124508599895510016 807 near stop
1256163026381531136 636 near stop
1285971197862189056 460 near stop
1294692959046611968 4135 near stop
1376864062517774336 951 near stop
1388593968791352320 571 near stop
1395201733168817152 2538 near stop
1426974707766753280 1333 near stop
1476123800850301952 5102 near stop
14964723360625664 3309 near stop
1501330891453745152 790 near stop
1651343235458796544 2110 near stop
1736783905128185856 1674 near stop
1765263437106396160 1460 near stop
1778662490241810432 2044 near stop
18006544145783808 4285 near stop
181064060051371008 3846 near stop
1845824713887499264 3222 near stop
1857024525635444736 2065 near stop
1951412953768308736 1776 near stop
1958557987079809024 3886 near stop
1988362643520920576 1725 near stop
1994949126165882880 1164 near stop
1998170200618416128 730 near stop
1999099590869344256 7020 near stop
2013023181818436608 1308 near stop
2029256501653500928 1056 near stop
2042760280962556928 2945 near stop
2058289316912321536 4633 near stop
2069826981663946752 3143 near stop
2080609630978203648 2038 near stop
20928839323560960 786 near stop
2144096435689017344 1153 near stop
2175568959895552 469 near stop
2228606515404539904 1099 near stop
2361939414854161408 1023 near stop
2409425409674118144 681 near stop
2424435690289792000 482 near stop
2429092398490178560 4089 near stop
2429696784100217856 1610 near stop
2439052254278605824 633 near stop
2480089421186041856 854 near stop
2481141923319052288 3223 near stop
2505911060536239104 589 near stop
2527094992131036160 644 near stop
2570168090395824128 3453 near stop
2580744516228535296 4740 near stop
2597159495856289792 4603 near stop
2623556529232240640 2190 near stop
2677391103353134080 1690 near stop
268969787875170304 1411 near stop
2706332653716631552 1771 near stop
274417122238808064 1921 near stop
2765249248407318528 4894 near stop
2803464242552347648 2660 near stop
2826464375340105728 1331 near stop
2833939388002829312 4100 near stop
2861079607614861312 3691 near stop
2867630825552726016 3770 near stop
2875146012499817472 2010 near stop
2921765565514476544 4750 near stop
2946990608695281664 713 near stop
2948994015908387840 568 near stop
2953044021727392768 3306 near stop
2964974372263436288 4040 near stop
3025204977385812992 518 near stop
3043781827831433216 4538 near stop
3051719619982628864 2172 near stop
3060329969243245568 1877 near stop
3064308412122094592 471 near stop
3097208591368358912 677 near stop
3204175275787350016 3817 near stop
3221033407564070912 5109 near stop
3244575924737550336 1224 near stop
3301592103115810816 1127 near stop
3314897716975772672 3402 near stop
334490866488937472 1465 near stop
3366655074050898944 1006 near stop
3376758786841892864 2548 near stop
3397489682162867200 1890 near stop
3400019582910342144 831 near stop
3417080248490816512 567 near stop
3468341988892731392 2434 near stop
3507809062245370880 724 near stop
3529746844316917760 845 near stop
353810914029724672 1768 near stop
358923834566679552 4270 near stop
3592856452611921920 2194 near stop
3598935611664384 559 near stop
3618740923170335744 2193 near stop
3639299724526371840 933 near stop
3683079269662935040 930 near stop
3734131480596600832 3246 near stop
3758982238509410304 2453 near stop
3824402186500183040 1104 near stop
3881701726184508416 1062 near stop
3893343885666277376 2031 near stop
3923161006647522304 542 near stop
393638271672617984 5436 near stop
3939691735640934400 3127 near stop
396342538238801920 557 near stop
3981263514709739520 4425 near stop
3993415317677002752 466 near stop
4030901361810552832 590 near stop
408140355729976320 2792 near stop
4121322327597623296 1412 near stop
4130089266605245440 463 near stop
4130637303702296576 2482 near stop
4146466667057486848 2180 near stop
4157245377491620864 901 near stop
4204294234141327360 2605 near stop
4212763533678839808 665 near stop
4237061352698073088 2037 near stop
4260591745308101632 1210 near stop
4300897832632295424 2530 near stop
4341778049675316224 1176 near stop
4347816783116639232 1091 near stop
4406158441908907008 3424 near stop
441939479221048320 477 near stop
4424696223486995456 1703 near stop
4454541386205435904 1124 near stop
4469339290179624960 2118 near stop
4479417261107993600 4212 near stop
4502101881488080896 2708 near stop
4523226407113445376 2940 near stop
4559386553064151040 1408 near stop
4588296046962111488 3375 near stop
4626789425710909440 1073 near stop
4787871349470511104 1969 near stop
4795977539914644480 1859 near stop
4821011477165130752 641 near stop
482750216260475904 3290 near stop
4854641587081615360 3711 near stop
4883820374602600448 949 near stop
4922878351760310272 1496 near stop
495133765361286144 495 near stop
5015581099137583104 1655 near stop
5025495909656711168 1008 near stop
5074643065588339712 961 near stop
5085863995009723392 4286 near stop
5165404393778840576 1458 near stop
5166657836363645952 2406 near stop
5169574596203294720 998 near stop
5171089155717196800 629 near stop
5199083609120865280 3477 near stop
5208068148143895552 2690 near stop
5215174316980533248 1275 near stop
522986186992864256 6314 near stop
5242505575359067136 3799 near stop
5282450123913563136 1629 near stop
5320280342085904384 1175 near stop
5365932075897494528 2142 near stop
5476018699891462144 879 near stop
5502523971864158208 724 near stop
5505668454458125312 3910 near stop
551426658258768896 869 near stop
5514513264273225728 1544 near stop
5563927206740056064 4356 near stop
5632762245090466816 3430 near stop
5648451270198995968 760 near stop
5650436041628047360 1291 near stop
5660891587409995776 2305 near stop
5679868601335399424 2494 near stop
5686670717330683904 2723 near stop
5693531419040663552 1649 near stop
5712995420592804864 804 near stop
5801503994746972160 3588 near stop
5837116201480623104 2247 near stop
5856917260357783552 1672 near stop
5866074031604193280 2425 near stop
5891923502472127488 1671 near stop
5927095473290501120 3888 near stop
6027597478321682432 5369 near stop
602820689708918784 1268 near stop
6033719319895079936 1707 near stop
6049616979276884992 1518 near stop
6084502052112036864 2317 near stop
612993121785881600 1434 near stop
6139803306925241344 1073 near stop
6180381206626530304 780 near stop
6184978627393021952 3206 near stop
6233152619980231680 3300 near stop
6236461025556401152 776 near stop
6244376628506329088 1727 near stop
6272560505361070080 4548 near stop
6313207566663151616 995 near stop
6318322217770024960 2280 near stop
6378295598658587648 1311 near stop
6379164789253309440 1627 near stop
6451814429496424448 5405 near stop
6483348438128619520 1066 near stop
6488106064634583040 3261 near stop
6488423748114888704 982 near stop
6521108989290997760 4984 near stop
6525237704059169792 1630 near stop
654312956746420224 1061 near stop
654614258635929600 2160 near stop
6566950161492373504 660 near stop
6606517295899398144 2218 near stop
6671430211633448960 521 near stop
6690849227937771520 3386 near stop
6799843539965701120 1913 near stop
6823756057717169152 906 near stop
6850641182578796544 1144 near stop
6872916624185871360 941 near stop
6881213250021222400 5950 near stop
6881228586593286144 2882 near stop
693896759418938368 2115 near stop
6948869050781316096 612 near stop
6952465059544251392 533 near stop
6968230125389042688 4688 near stop
6978426229570174976 2118 near stop
6996716669113534464 581 near stop
7060945899800814592 3321 near stop
7144152423899454464 754 near stop
7144185906802521088 2407 near stop
7214939639562747904 1496 near stop
72268579522100224 2540 near stop
7293575299004081152 756 near stop
7312696578660874240 2107 near stop
7323743593219339264 3379 near stop
7327907061068610560 1591 near stop
7346194758845854720 2683 near stop
7358471890680018944 453 near stop
7406953059866166272 1900 near stop
7428638307623052288 3600 near stop
745683388910222336 2830 near stop
7472148158161887232 1014 near stop
7484010628233654272 1152 near stop
748733335898443776 3048 near stop
7494321742459585536 1303 near stop
7495092508966391808 2629 near stop
7507692606320602112 1983 near stop
7520328157432484864 526 near stop
7629358868646074368 3989 near stop
7658837868768934912 2572 near stop
7664619978799980544 819 near stop
7665815870687678464 1951 near stop
7668285277012484096 450 near stop
7711496224981403648 1067 near stop
773307063170660352 2206 near stop
773318083026619392 1617 near stop
7757248834816185344 642 near stop
7757695363834717184 4470 near stop
7781410515139649536 533 near stop
7868496890424313856 2677 near stop
7875116292193079296 918 near stop
792849075047645184 489 near stop
8012689310682910720 2833 near stop
8024711208919528448 4683 near stop
8133680798068017152 869 near stop
8175448152671936512 3189 near stop
8231473667983781888 792 near stop
8292215499063900160 1050 near stop
8353971812735210496 2395 near stop
8382370522524515328 4105 near stop
8385143336758793216 1606 near stop
8385504404012582912 554 near stop
8389294172125360128 415 near stop
8393927800172391424 1666 near stop
8394701851512425472 608 near stop
8410002956261911552 3926 near stop
8425958301850555392 1217 near stop
8430415993343781888 477 near stop
8508342909092207616 566 near stop
8551448215227125760 969 near stop
8565612432827055104 677 near stop
8586073367377781760 406 near stop
8607125182322481152 3562 near stop
8610518416009777152 5705 near stop
8668530161334678528 651 near stop
8678743280876771328 3333 near stop
8695193730024299520 730 near stop
8745527454567442432 5606 near stop
8776278434006321152 1894 near stop
8787905446850850816 1331 near stop
8814228888671630336 780 near stop
8815271133713130496 2732 near stop
8822263925374792704 5572 near stop
8837567884804443136 558 near stop
8841256688269477888 4399 near stop
8934133692869712896 2165 near stop
8963765013752808448 2085 near stop
897163009584832512 615 near stop
8995587652591455232 1116 near stop
9011764920575641600 982 near stop
9045337199904489472 1075 near stop
9080129166825364480 6065 near stop
9171168544780858368 866 near stop
9175562818243812352 1402 near stop
9196079035498060800 1231 near stop
9198040255320631296 7207 near stop
920537579163569152 1969 near stop
9220663586970750976 1163 near stop
961789233922502656 542 near stop
974709380263955456 905 near stop
2181186408870100992 724 noisy
3276932621337564160 915 noisy
3316316782412745728 751 noisy
4810563522928929792 737 noisy
5809349246264886272 1237 noisy
7905056987615250432 983 noisy
8504440904601919488 490 noisy
6001997095818622976 1755 not EAN-13
1015110186051493888 1452 pen line
105749829544128512 376 pen line
1153765094606456832 1112 pen line
1163121348388349952 2264 pen line
1174083748383470592 2124 pen line
1235146105568715776 1062 pen line
1253569831381540864 1274 pen line
1334775545896701952 1437 pen line
1354124823799638016 1174 pen line
1361907675781716992 1983 pen line
1388658557035522048 4188 pen line
1419502860962217984 780 pen line
1443830315359813632 1690 pen line
1613638068856793088 1892 pen line
1677655434986142720 612 pen line
1737935634216359936 878 pen line
1773569258711545856 533 pen line
1818225723367892992 819 pen line
1892492471280291840 2853 pen line
1924733876867677184 768 pen line
2043247190911310848 781 pen line
2046996192255035392 1888 pen line
2095835688022873088 1018 pen line
2136408943589684224 2795 pen line
2191792482698736640 3035 pen line
2219769868060821504 2111 pen line
2263549668980994048 966 pen line
2498513361503145984 3522 pen line
256059936620303360 1165 pen line
2879625040329023488 1732 pen line
293718356488010752 1367 pen line
2939299964928685056 2821 pen line
2985972529059078144 616 pen line
3257418462372025344 529 pen line
328684896457163776 601 pen line
3301464003333477376 1036 pen line
3389644693205215232 962 pen line
3392733429727842304 3851 pen line
3509981725307494400 915 pen line
3604953205646424064 4514 pen line
3810823635347511296 638 pen line
3811363884834696192 2872 pen line
3842553484977133568 2642 pen line
3916560420802148352 509 pen line
3931387811056804864 974 pen line
3940256457924238336 3920 pen line
400376837897588736 6501 pen line
4005828347879557120 2507 pen line
4091664312656214016 1833 pen line
4264048253308733440 1192 pen line
453761495585881088 3198 pen line
4539130925663774720 5299 pen line
4595755316562224128 983 pen line
479169215674247168 979 pen line
4853401346874251264 4697 pen line
4868908076856272896 923 pen line
4947156818706083840 489 pen line
4953994213998413824 827 pen line
4974317309370577920 926 pen line
5027814616576972800 722 pen line
5030987615372272640 2291 pen line
5033033594321491968 1072 pen line
5062215531331004416 756 pen line
5202640690863322112 763 pen line
5340061054520725504 3257 pen line
542969469163379712 623 pen line
5455063398662771712 2217 pen line
5467505166047063040 1077 pen line
5484061760033205248 3275 pen line
5530310410482230272 1178 pen line
5604501477327456256 2559 pen line
5747863436010695680 1460 pen line
5838810693992154112 722 pen line
5858361907067908096 1566 pen line
5962539086205854720 1188 pen line
5992769645664319488 2020 pen line
6015360731360696320 1110 pen line
6157986873338122240 948 pen line
6173146124706033664 3814 pen line
6229146230059300864 489 pen line
6242322883320325120 4305 pen line
6294932475709015040 2306 pen line
6402101217460202496 2337 pen line
642716819629531136 1775 pen line
6439133701312557056 478 pen line
6440291350746516480 1611 pen line
6529075982686284800 1323 pen line
6547652879824456704 503 pen line
6555855281878545408 919 pen line
6634207162168567808 497 pen line
6815528666749637632 774 pen line
6831431344820048896 3781 pen line
6848774162239459328 797 pen line
6909313963775144960 723 pen line
6946817138856846336 1828 pen line
6956867474294723584 2749 pen line
6958601534852827136 1798 pen line
703636695477843968 2843 pen line
7113062082364107776 2230 pen line
7236261675200224256 688 pen line
7312634216057909248 916 pen line
7328715059878039552 1603 pen line
7332115738016104448 882 pen line
7401691738709579776 1827 pen line
7484022350472803328 1280 pen line
7754917257484862464 3889 pen line
7792698085679795200 2500 pen line
7812999231335835648 597 pen line
7828642999275405312 3942 pen line
7841493918248276992 1186 pen line
7842219533091170304 1644 pen line
786855754509054976 854 pen line
789647174677486592 1427 pen line
7988665949175231488 1847 pen line
8045873804042620928 3573 pen line
8185718650313796608 552 pen line
8192845254115740672 3971 pen line
8197915480856793088 983 pen line
827166639540695040 505 pen line
844298821010657280 1572 pen line
8581804651544651776 2488 pen line
8618761216835365888 3047 pen line
8664512565215091712 1289 pen line
866603700093851648 542 pen line
8698314260561260544 1986 pen line
8751742965011547136 2679 pen line
8998129596534417408 5013 pen line
9072332049114020864 3233 pen line
1254160706599823360 1600 scuffed
1429882163926771712 1406 scuffed
2223547650920734720 3480 scuffed
2984694124561773568 830 scuffed
4812963470651168768 484 scuffed
5374893493343546368 3323 scuffed
5543449120990124032 846 scuffed
6015575952169891840 4726 scuffed
6488818500713708544 3626 scuffed
7286753943947980800 3927 scuffed
8374477389906350080 3165 scuffed
8518354533155768320 2867 scuffed
1093380632096954368 792 torn
11700243465955328 3189 torn
1182419964611248128 1112 torn
1284641275953849344 850 torn
134493592936427520 2813 torn
138286489669555200 1882 torn
1422970429499443200 2751 torn
1469456339637473280 888 torn
1482125782453824512 2229 torn
1535716237256644608 1588 torn
1628578677816527872 789 torn
1698619434317806592 753 torn
1702096543402783744 546 torn
1792641347627601920 505 torn
2011162908599970816 2022 torn
2098404275777946624 949 torn
212065662729162752 2219 torn
2207685167002595328 732 torn
2278588977845223424 1339 torn
2280062890244126720 1516 torn
2333272280412310528 2257 torn
2342934060883044352 2106 torn
2379672777162204160 1897 torn
242215361379050496 2507 torn
2433616732931139584 1052 torn
2531383373207989248 797 torn
279744712909398016 2563 torn
2807895222378606592 2698 torn
2865349191612303360 3201 torn
2901043453547839488 1886 torn
2911026806430749696 4743 torn
301107025339106304 4741 torn
3278844211524508672 534 torn
3327303648562658304 1895 torn
3328826970027518976 654 torn
3357152120568582144 781 torn
3436976443861832704 1043 torn
3448933681256687616 1806 torn
3538216861854946304 2401 torn
355042302818661376 2154 torn
356894722229458944 977 torn
3574422390726194176 1232 torn
3705978193872520192 5003 torn
3778351973231190016 4135 torn
3858550193365765120 1003 torn
3893061769844065280 1676 torn
3969724850555198464 757 torn
4016655336524511232 806 torn
4038431440601034752 440 torn
4131391834731371520 516 torn
4146084199741804544 1020 torn
4234160437924711424 598 torn
433078530324854784 1850 torn
4445962510561122304 1304 torn
449944818163930112 2168 torn
4562237751714538496 2229 torn
4599591941859932160 1876 torn
4699614751801394176 615 torn
4726727120059180032 2261 torn
4953224401938153472 402 torn
4988232254388298752 964 torn
4992094277041917952 1591 torn
525487543032031232 382 torn
5358839660291459072 3720 torn
5475836937607749632 809 torn
5614885561911074816 634 torn
5764088947383649280 735 torn
5770728562873689088 3908 torn
5900749320855909376 1003 torn
6011190132429353984 1978 torn
6017555084771887104 646 torn
6035111670484760576 778 torn
6042460260708491264 1837 torn
6184951670743731200 678 torn
6193722665986317312 2440 torn
6295131210397151232 3575 torn
6503020355897166848 601 torn
655844237831839744 909 torn
6594484908507947008 1198 torn
6661510866940444672 801 torn
6693005206791280640 831 torn
6727453024413637632 3402 torn
6736236818240343040 1797 torn
6858907242469008384 2218 torn
6976344319302413312 696 torn
7007873946323133440 454 torn
7137721886601208832 3909 torn
7140299053607692288 2154 torn
7268552391678697472 811 torn
7272258508655105024 1522 torn
7294914865217649664 579 torn
7347827085079463936 4634 torn
7459481523262662656 651 torn
7535359491355567104 3782 torn
7678077018117774336 1386 torn
7682042617198487552 2292 torn
7750247007779294208 3927 torn
7761250777995635712 3835 torn
7773407235638435840 531 torn
7804570587243978752 1094 torn
7828392258603688960 942 torn
7899211837561901056 1572 torn
7953802048924436480 501 torn
795558127615936512 628 torn
8018775172819664896 1012 torn
8039441496726354944 1551 torn
8084658327404875776 561 torn
8324534532419326976 864 torn
8428942731398395904 1137 torn
8482434659310749696 1510 torn
8523537416080841728 589 torn
8557866999269798912 1297 torn
8722870363258511360 4527 torn
8723282366303482880 1480 torn
8724830493526267904 1516 torn
8741310021278855168 1951 torn
8805350804123310080 932 torn
891558355251154944 1975 torn
8932573784075879424 1039 torn
899280944229276672 1387 torn
9000278491087328256 3802 torn
9003284131528543232 2804 torn
900956240865574912 2517 torn
9039991217233203200 2821 torn
9074757987864970240 883 torn
1005315424924797952 1591 turning back
1057687075862283264 777 turning back
1123970663510877184 811 turning back
1156393795083853824 1630 turning back
1242107017996020736 4393 turning back
1243387633461609472 2423 turning back
1269868663077988352 1655 turning back
1278020117504509952 3602 turning back
1297354388763683840 1046 turning back
1311659771273453568 1115 turning back
1375700131796353024 2349 turning back
137857514242046976 1903 turning back
1395740867257133056 1051 turning back
1430077120595161088 1801 turning back
1437019225392711680 654 turning back
1438466885737939968 3159 turning back
1470901559553626112 584 turning back
1471329717987852288 1675 turning back
1478938378802442240 4328 turning back
1489961162450534400 850 turning back
1513480971658830848 1916 turning back
151974633045635072 4355 turning back
1529550132463690752 3904 turning back
1531507102613515264 2987 turning back
1562118881137931264 1133 turning back
1595139204743988224 2744 turning back
1608194212360020992 2591 turning back
1640536503542802432 669 turning back
1642831516185097216 4616 turning back
1662835185831317504 2768 turning back
1759298999122234368 5167 turning back
1768036307532888064 470 turning back
1775667585062258688 2045 turning back
1780907323641607168 3461 turning back
1794553283328897024 1369 turning back
1795003717012767744 3896 turning back
1800049327554197504 1133 turning back
1831970539217054720 464 turning back
1833794783649913856 875 turning back
1844343036370112512 2514 turning back
184999318389147648 1146 turning back
1884514041432323072 1323 turning back
1902361664562366464 4949 turning back
1905100618107665408 633 turning back
1909573260771471360 3666 turning back
1927823941097416704 4617 turning back
1999782790546770944 2365 turning back
2016106154475206656 1096 turning back
2038809954852368384 5766 turning back
206812006331703296 1997 turning back
2087494645960894464 1218 turning back
2102518951557280768 534 turning back
2133826526989018112 2703 turning back
2159163022623924224 3196 turning back
2168260702646219776 1268 turning back
217125357214987264 2420 turning back
2178742987660538880 3296 turning back
2184497553380588544 3537 turning back
2204102557419699200 3633 turning back
22459499160091648 1926 turning back
2270413642201754624 1012 turning back
2272870691324390400 1684 turning back
2346212555170890752 451 turning back
2355272736139348992 414 turning back
240918909319195648 5719 turning back
2432640544627809280 1375 turning back
2454055747778696192 618 turning back
2454226061246372864 875 turning back
2487181956726236160 436 turning back
2526516574888464384 780 turning back
253249487544011776 2760 turning back
2539943496106733568 495 turning back
2543327823066327040 1004 turning back
2570052101443822592 593 turning back
2570778773693957120 2766 turning back
2593055206188600320 546 turning back
260532117791112192 971 turning back
2655641587156273152 2013 turning back
278957480355399680 612 turning back
2805026628799543296 4243 turning back
2811211394430010368 4336 turning back
2936472377898652672 1512 turning back
2968747586680271872 572 turning back
2976586632232016896 2301 turning back
3001687530280246272 650 turning back
3014244755558421504 3333 turning back
3032397616923259904 1302 turning back
3100795954439755776 2082 turning back
3114781017401910272 2151 turning back
316422968319210496 628 turning back
3167408754844990464 1391 turning back
3207326338666615808 1986 turning back
3238954810051336192 1610 turning back
3254510818021812224 1017 turning back
3302325580277373952 1625 turning back
3314497640521300992 3407 turning back
3352057128099662848 1640 turning back
3364587232449546240 3067 turning back
3427779093961965568 1134 turning back
3478460072963176448 3535 turning back
349942933363229696 2225 turning back
3510991702085361664 423 turning back
3559465193463962624 2904 turning back
3567922503823206400 2071 turning back
357146159325528064 1273 turning back
3590341957390185472 2663 turning back
3593483497544680448 836 turning back
3604448454781521920 1765 turning back
3636144021656459264 4743 turning back
3636928952966839296 2512 turning back
3646014682912796672 4371 turning back
3646498781133603840 5631 turning back
3664849438379752448 667 turning back
3690817134407598080 1925 turning back
3714047045058677760 1626 turning back
3734005357957935104 4294 turning back
3873186431113957376 1065 turning back
3923326541275009024 4379 turning back
3947435393789286400 3342 turning back
3977803350044417024 3038 turning back
4031873014831395840 1861 turning back
4060735410297675776 845 turning back
4069634090630700032 2064 turning back
4074838155121898496 935 turning back
4087383732614026240 2598 turning back
4095438801167032320 918 turning back
4112448831202680832 3538 turning back
4123722725597504512 871 turning back
4134151876446826496 3364 turning back
4146853288055261184 1776 turning back
4159368174254824448 1291 turning back
4203631968364355584 1275 turning back
4246293332630919168 2005 turning back
4263247732118850560 3302 turning back
4336674734614635520 2867 turning back
4351306202531586048 1451 turning back
4415066999009916928 1573 turning back
4419841973779495936 966 turning back
4436386923665293312 4774 turning back
44376015130053632 3152 turning back
4444688813126333440 3000 turning back
4449707222388777984 3048 turning back
4504952838193381376 4769 turning back
4543735312343463936 4639 turning back
4550943347701489664 992 turning back
4557006037326152704 2604 turning back
4572466630517063680 3996 turning back
4591881684735191040 654 turning back
4602571842804373504 1858 turning back
4611584860348361728 1712 turning back
4613541407642407936 2597 turning back
4625554581051151360 2276 turning back
4628985133712117760 2204 turning back
4668502989019287552 4465 turning back
4669699334355381248 4206 turning back
4715759238391968768 718 turning back
4722151541268116480 1424 turning back
4744688647441452032 985 turning back
4751280297124325376 774 turning back
4791130773852888064 2069 turning back
4838022052644882432 873 turning back
4867641131873468416 2500 turning back
4869584136553825280 770 turning back
4938154447288833024 625 turning back
495041211687841792 2085 turning back
4963875598934747136 2774 turning back
4967139826040259584 1550 turning back
4984737253789077504 818 turning back
5004568921775109120 2035 turning back
5019698956586362880 2824 turning back
5020274863053742080 1350 turning back
5026261455058945024 862 turning back
5096549907662301184 1092 turning back
5107203883305509888 838 turning back
512947705593489408 1933 turning back
5135163136875462656 1473 turning back
5178291575284446208 1331 turning back
520154958952791040 2352 turning back
5236852422034134016 2000 turning back
526221892137884672 2430 turning back
5286701777839917056 997 turning back
5299425739781629952 510 turning back
5308111848444813312 3329 turning back
5317968021937982464 764 turning back
5366913496360931328 764 turning back
5382100495087735808 1705 turning back
5397238764613785600 523 turning back
5467924650092460032 868 turning back
5593323235861167104 4283 turning back
5625788085451066368 1385 turning back
5636813704766340096 971 turning back
5687666843609003008 1737 turning back
569926666407832576 3550 turning back
576146848582630400 3633 turning back
5783726749024821248 2062 turning back
5805867045898895360 2011 turning back
581494287162227712 4063 turning back
5874137230426776576 1856 turning back
5925067391696051200 1991 turning back
595399467100765184 3194 turning back
5963939449472527360 668 turning back
5971516514039518208 429 turning back
5973492662229977088 1936 turning back
5991645064970496000 2675 turning back
599629431740035072 2364 turning back
5999861433118408704 679 turning back
6087406587986894848 700 turning back
6088782630083414016 4513 turning back
6102401788159075328 877 turning back
6113415441634690048 714 turning back
6192094507925439488 781 turning back
6194556912808662016 3179 turning back
6198759408134891520 3951 turning back
6244005368740711424 3725 turning back
6264634433001780224 605 turning back
628575404758567936 4303 turning back
6303387439557875712 2897 turning back
6411620434464174080 425 turning back
6447271619591951360 2291 turning back
6455371193184909312 403 turning back
6476002135193404416 1700 turning back
6490674213302138880 1102 turning back
6526251392600228864 2907 turning back
6547544756010780672 2855 turning back
6575228767598643200 1158 turning back
6662841292861983744 698 turning back
6664422004804646912 712 turning back
6672596118760731648 4866 turning back
6703005105268354048 796 turning back
6723772071124484096 4547 turning back
6763407608479249408 4684 turning back
6802310821296043008 960 turning back
6804899128910232576 1392 turning back
6826625592271163392 1777 turning back
6834112322006909952 2905 turning back
6834525701333176320 666 turning back
6883748178421454848 586 turning back
6888458555878883328 1491 turning back
6895959712136299520 681 turning back
6931372209844176896 2083 turning back
6940065093360321536 1644 turning back
6942690174097754112 2770 turning back
6948432749619435520 1977 turning back
695389758137729024 4367 turning back
6966920762047545344 1016 turning back
7055815069455122432 900 turning back
7114604776159016960 1978 turning back
712873289904794624 973 turning back
7141521013289848832 3111 turning back
7156967419491510272 1376 turning back
7165294143924876288 1146 turning back
7183831370472645632 681 turning back
7261550073723492352 1503 turning back
7261909499120686080 841 turning back
7289934933916482560 523 turning back
7308545382069109760 4205 turning back
7343809786703909888 1091 turning back
7351683416428130304 3103 turning back
7354813627947295744 615 turning back
7363423579839749120 530 turning back
737700080562669568 3944 turning back
7412316818595862528 1356 turning back
7433503184893623296 2065 turning back
7542867118204465152 765 turning back
7566571982383905792 5684 turning back
7588952431419148288 2006 turning back
7612313648181652480 793 turning back
7669431647895315456 935 turning back
7687799610545805312 3624 turning back
7695803666393976832 2242 turning back
7697374354803352576 2341 turning back
7728150375600834560 2407 turning back
7744022781563086848 1790 turning back
7749020553239173120 1630 turning back
7779258891224178688 671 turning back
7786857333736882176 3904 turning back
7825254760599411712 1131 turning back
7826073772536417280 865 turning back
7861534306020245504 3955 turning back
7891224544460836864 1307 turning back
7910094336519651328 1731 turning back
7933357954603638784 1501 turning back
7946173061857659904 5472 turning back
7955817994390213632 4987 turning back
800904419303998464 5916 turning back
816742646785596416 1675 turning back
81805040961613824 1652 turning back
8182259001928091648 2107 turning back
8305950648287028224 1494 turning back
8328612283039932416 661 turning back
8348605595018366976 571 turning back
8357243912435209216 1654 turning back
8365772015290123264 565 turning back
8383224502878623744 1603 turning back
8404176014149896192 2210 turning back
8422412264247583744 2214 turning back
8422447045673896960 2800 turning back
8427238700260495360 498 turning back
8434440347791278080 4352 turning back
8441918359928975360 1319 turning back
8461433875305165824 3443 turning back
8465618909302242304 7201 turning back
8474631509113145344 598 turning back
8480445884294815744 1588 turning back
8481444773559511040 603 turning back
8501066265952236544 835 turning back
8505767650704247808 2435 turning back
8522316712770583552 2512 turning back
8529615352906813440 3671 turning back
8531208067652649984 1176 turning back
8536264254798678016 1523 turning back
8563248900267443200 4781 turning back
8593605609048282112 537 turning back
8612241151953245184 2820 turning back
8612559162062022656 2381 turning back
8648237367249475584 1660 turning back
865226424254746624 557 turning back
8658601239006112768 616 turning back
8711720195366266880 680 turning back
8822877953625179136 1885 turning back
8827692109260593152 454 turning back
88362532634625024 2424 turning back
8926383615961163776 1601 turning back
895864780107567104 1445 turning back
8996153004534349824 1717 turning back
9039870195204777984 2993 turning back
904039323939311616 2885 turning back
9046697545495246848 1670 turning back
9046980390388638720 1675 turning back
9091176374777329664 1577 turning back
9109814377517135872 864 turning back
911894744316880896 3283 turning back
9130949892341007360 1551 turning back
9152886360306684928 1627 turning back
9158574465294028800 643 turning back
9160914669454659584 892 turning back
9183975437917838336 3110 turning back
9194628763634515968 1425 turning back
950513970976993280 667 turning back
978282474723002368 2145 turning back
983195624711902208 1686 turning back
986444033141362688 3809 turning back
989810324131494912 893 turning back
6428399124731645952 612 unfocused
