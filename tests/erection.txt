#700=IFCELEMENTASSEMBLY('asm1',$,$,$,$,#21,$,'B5',$,$);
#701=IFCBEAM('main1',$,$,$,$,#21,$,'B5',$);
#702=IFCPLATE('plate1',$,$,$,$,#21,$,'p1',$);
#703=IFCRELAGGREGATES('r1',$,$,$,#700,(#701,#702));
#710=IFCBEAM('beam2',$,$,$,$,#21,$,'B5',$);
#711=IFCBEAM('beam3',$,$,$,$,#21,$,'B50',$);
#720=IFCPROPERTYSINGLEVALUE('Lift',$,IFCLABEL('7'),$);
#721=IFCPROPERTYSET('s1',$,'Erection',$,(#720));
#722=IFCRELDEFINESBYPROPERTIES('r2',$,$,$,(#700,#702),#721);
#730=IFCPROPERTYSINGLEVALUE('Lift',$,IFCINTEGER(7),$);
#731=IFCPROPERTYSET('s2',$,'Site',$,(#730));
#732=IFCRELDEFINESBYPROPERTIES('r3',$,$,$,(#711,#300),IFCPROPERTYSETDEFINITIONSET((#731)));
#740=IFCRELCONNECTSWITHREALIZINGELEMENTS('j1',$,$,$,$,#701,#711,(#741),$);
#741=IFCMECHANICALFASTENER('bolt1',$,$,$,$,#21,$,'M20',20.,60.,.BOLT.);
