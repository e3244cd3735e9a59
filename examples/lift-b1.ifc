ISO-10303-21;
HEADER;
FILE_DESCRIPTION(('ViewDefinition [DesignTransferView]'),'2;1');
FILE_NAME('stand.ifc','2027-01-09T08:00:00',(''),(''),'','','');
FILE_SCHEMA(('IFC4'));
ENDSEC;
DATA;
#1=IFCPROJECT('0Project00000000000001',$,'Stadium',$,$,$,$,(#4),#2);
#2=IFCUNITASSIGNMENT((#3));
#3=IFCSIUNIT(*,.LENGTHUNIT.,.MILLI.,.METRE.);
#4=IFCGEOMETRICREPRESENTATIONCONTEXT($,'Model',3,1.E-05,#5,$);
#5=IFCAXIS2PLACEMENT3D(#6,$,$);
#6=IFCCARTESIANPOINT((0.,0.,0.));
#7=IFCDIRECTION((0.,0.,1.));
#8=IFCBUILDING('0Building0000000000001',$,'North stand',$,$,#9,$,$,.ELEMENT.,$,$,$);
#9=IFCLOCALPLACEMENT($,#5);
#10=IFCBUILDINGSTOREY('0Storey000000000000001',$,'Concourse',$,$,$,$,$,.ELEMENT.,0.);
#11=IFCMATERIAL('S355',$,'Steel');
#12=IFCISHAPEPROFILEDEF(.AREA.,'W310x97',$,305.00,308.00,9.910,15.40,$,$,$);
#13=IFCBEAM('1Beam$0000000000000001',$,'B1','Tr\X2\00E4\X0\ger, see sheet #200',$,#14,#17,$,$);
#14=IFCLOCALPLACEMENT(#9,#15);
#15=IFCAXIS2PLACEMENT3D(#16,$,$);
#16=IFCCARTESIANPOINT((1200.50,-0.,4.2E+03));
#17=IFCPRODUCTDEFINITIONSHAPE($,$,(#18));
#18=IFCSHAPEREPRESENTATION(#4,'Body','SweptSolid',(#19));
#19=IFCEXTRUDEDAREASOLID(#12,#5,#7,7315.200000000001);
#20=IFCOPENINGELEMENT('1Hole00000000000000001',$,'Web hole',$,$,#14,$,$,.OPENING.);
#21=IFCPROPERTYSET('3Pset00000000000000001',$,'Erection',$,(#22));
#22=IFCPROPERTYSINGLEVALUE('Camber',$,IFCLENGTHMEASURE(12.70),$);
#23=IFCSURFACESTYLE('Primer',.BOTH.,(#24));
#24=IFCSURFACESTYLESHADING(#25,0.);
#25=IFCCOLOURRGB($,0.60,0.20,0.10);
#26=IFCRELAGGREGATES('3Rel000000000000000001',$,$,$,#1,(#8));
#27=IFCRELAGGREGATES('3Rel000000000000000002',$,$,$,#8,(#10));
#28=IFCRELCONTAINEDINSPATIALSTRUCTURE('3Rel000000000000000004',$,$,$,(#13),#10);
#29=IFCRELASSOCIATESMATERIAL('3Rel000000000000000006',$,$,$,(#13),#11);
#30=IFCRELDEFINESBYPROPERTIES('3Rel000000000000000007',$,$,$,(#13),#21);
#31=IFCRELVOIDSELEMENT('3Rel000000000000000008',$,$,$,#13,#20);
#32=IFCSTYLEDITEM(#19,(#23),$);
#33=IFCPRESENTATIONLAYERASSIGNMENT('Steel',$,(#18),$);
ENDSEC;
END-ISO-10303-21;
