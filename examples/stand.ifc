ISO-10303-21;
HEADER;
FILE_DESCRIPTION(('ViewDefinition [DesignTransferView]'),'2;1');
FILE_NAME('stand.ifc','2027-01-09T08:00:00',(''),(''),'','','');
FILE_SCHEMA(('IFC4'));
ENDSEC;
DATA;
#10=IFCPROJECT('0Project00000000000001',$,'Stadium',$,$,$,$,(#13),#11);
#11=IFCUNITASSIGNMENT((#12));
#12=IFCSIUNIT(*,.LENGTHUNIT.,.MILLI.,.METRE.);
#13=IFCGEOMETRICREPRESENTATIONCONTEXT($,'Model',3,1.E-05,#14,$);
#14=IFCAXIS2PLACEMENT3D(#15,$,$);
#15=IFCCARTESIANPOINT((0.,0.,0.));
#16=IFCDIRECTION((0.,0.,1.));
#20=IFCBUILDING('0Building0000000000001',$,'North stand',$,$,#21,$,$,.ELEMENT.,$,$,$);
#21=IFCLOCALPLACEMENT($,#14);
#22=IFCBUILDINGSTOREY('0Storey000000000000001',$,'Concourse',$,$,$,$,$,.ELEMENT.,0.);
#23=IFCBUILDINGSTOREY('0Storey000000000000002',$,'Roof',$,$,$,$,$,.ELEMENT.,24500.);
#30=IFCMATERIAL('S355',$,'Steel');
#31=IFCISHAPEPROFILEDEF(.AREA.,'W310x97',$,305.00,308.00,9.910,15.40,$,$,$);

/* Beam B1 */
#100=IFCBEAM('1Beam$0000000000000001',$,'B1','Tr\X2\00E4\X0\ger, see sheet #200',$,#101,#104,$,$);
#101=IFCLOCALPLACEMENT(#21,#102);
#102=IFCAXIS2PLACEMENT3D(#103,$,$);
#103=IFCCARTESIANPOINT((1200.50,-0.,4.2E+03));
#104=IFCPRODUCTDEFINITIONSHAPE($,$,(#105));
#105=IFCSHAPEREPRESENTATION(#13,'Body','SweptSolid',(#106));
#106=IFCEXTRUDEDAREASOLID(#31,#14,#16,7315.200000000001);
#110=IFCOPENINGELEMENT('1Hole00000000000000001',$,'Web hole',$,$,#101,$,$,.OPENING.);

/* Beam B2 */
#200=IFCBEAM('1Beam$0000000000000002',$,'B2',$,$,#21,#204,$,$);
#204=IFCPRODUCTDEFINITIONSHAPE($,$,(#205));
#205=IFCSHAPEREPRESENTATION(#13,'Body','SweptSolid',(#206));
#206=IFCEXTRUDEDAREASOLID(#31,#14,#16,6096.);

/* Truss T1 */
#300=IFCELEMENTASSEMBLY('2Truss0000000000000001',$,'T1',$,$,#21,$,$,.FACTORY.,.TRUSS.);
#310=IFCMEMBER('2Chord0000000000000001',$,'T1 chord',$,$,#21,$,$,.CHORD.);
#320=IFCMEMBER('2Brace0000000000000001',$,'T1 brace',$,$,#21,$,$,.BRACE.);

#400=IFCPROPERTYSET('3Pset00000000000000001',$,'Erection',$,(#401));
#401=IFCPROPERTYSINGLEVALUE('Camber',$,IFCLENGTHMEASURE(12.70),$);
#410=IFCSURFACESTYLE('Primer',.BOTH.,(#411));
#411=IFCSURFACESTYLESHADING(#412,0.);
#412=IFCCOLOURRGB($,0.60,0.20,0.10);

#500=IFCRELAGGREGATES('3Rel000000000000000001',$,$,$,#10,(#20));
#501=IFCRELAGGREGATES('3Rel000000000000000002',$,$,$,#20,(#22,#23));
#502=IFCRELAGGREGATES('3Rel000000000000000003',$,$,$,#300,(#310,#320));
#510=IFCRELCONTAINEDINSPATIALSTRUCTURE('3Rel000000000000000004',$,$,$,(#100,#200),#22);
#511=IFCRELCONTAINEDINSPATIALSTRUCTURE('3Rel000000000000000005',$,$,$,(#300),#23);
#520=IFCRELASSOCIATESMATERIAL('3Rel000000000000000006',$,$,$,(#100,#200,#310,#320),#30);
#521=IFCRELDEFINESBYPROPERTIES('3Rel000000000000000007',$,$,$,(#100,#200),#400);
#530=IFCRELVOIDSELEMENT('3Rel000000000000000008',$,$,$,#100,#110);
#540=IFCRELCONNECTSELEMENTS('3Rel000000000000000009',$,$,$,$,#100,#200);
#541=IFCRELCONNECTSELEMENTS('3Rel000000000000000010',$,$,$,$,#200,#310);
#550=IFCSTYLEDITEM(#106,(#410),$);
#551=IFCSTYLEDITEM(#206,(#410),$);
#560=IFCPRESENTATIONLAYERASSIGNMENT('Steel',$,(#105,#205),$);
ENDSEC;
END-ISO-10303-21;
