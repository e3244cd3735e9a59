# What a steel extract needs beside its pieces, in IFC2X3, IFC4 and IFC4X3. README.md explains the
# settings. A subtype needs a line of its own, since the library doesn't know the schema.

# The project has the units, and nothing leads to it from a piece that's in no storey or assembly.
IFCPROJECT                           always

# A piece's mark is its tag.
IFCELEMENTASSEMBLY                   mark=8
IFCBEAM                              mark=8
IFCBEAMSTANDARDCASE                  mark=8
IFCCOLUMN                            mark=8
IFCCOLUMNSTANDARDCASE                mark=8
IFCMEMBER                            mark=8
IFCMEMBERSTANDARDCASE                mark=8
IFCPLATE                             mark=8
IFCPLATESTANDARDCASE                 mark=8
IFCDISCRETEACCESSORY                 mark=8
IFCMECHANICALFASTENER                mark=8
IFCRAILING                           mark=8
IFCSTAIR                             mark=8
IFCSTAIRFLIGHT                       mark=8
IFCBUILDINGELEMENTPROXY              mark=8

# The properties that a search can ask for.
IFCPROPERTYSINGLEVALUE               property=1,3
IFCPROPERTYSET                       set=5

# Where a piece stands.
IFCRELCONTAINEDINSPATIALSTRUCTURE    members=5
IFCRELREFERENCEDINSPATIALSTRUCTURE   members=5
IFCRELAGGREGATES                     members=6  whole=5
IFCRELNESTS                          members=6  whole=5
IFCRELASSIGNSTOGROUP                 members=5
IFCRELASSIGNSTOGROUPBYFACTOR         members=5
IFCRELDECLARES                       members=6
IFCMAPCONVERSION                     members=1
IFCMAPCONVERSIONSCALED               members=1

# What it is.
IFCRELDEFINESBYTYPE                  members=5
IFCRELDEFINESBYPROPERTIES            members=5  follow=6  gives=6
IFCRELASSOCIATESMATERIAL             members=5
IFCRELASSOCIATESCLASSIFICATION       members=5
IFCRELASSOCIATESDOCUMENT             members=5
IFCRELASSOCIATESPROFILEPROPERTIES    members=5

# Its material's and its profile's own properties, such as strength and mass per metre.
IFCMATERIALPROPERTIES                members=4  follow=3
IFCPROFILEPROPERTIES                 members=4  follow=3

# A material's properties in IFC2X3.
IFCGENERALMATERIALPROPERTIES         members=1
IFCMECHANICALMATERIALPROPERTIES      members=1
IFCMECHANICALSTEELMATERIALPROPERTIES members=1  follow=13
IFCEXTENDEDMATERIALPROPERTIES        members=1  follow=2

# Its holes, cuts and additions.
IFCRELVOIDSELEMENT                   members=5
IFCRELPROJECTSELEMENT                members=5
IFCRELADHERESTOELEMENT               members=5  follow=6

# Its joints. Both sides are members, or a joint would lead from beam to beam through the stadium.
IFCRELCONNECTSELEMENTS               members=6,7
IFCRELCONNECTSPATHELEMENTS           members=6,7
IFCRELCONNECTSWITHREALIZINGELEMENTS  members=6,7  hardware=8  # Its bolts and plates.

# How it's drawn.
IFCSTYLEDITEM                        members=1  follow=2
IFCINDEXEDCOLOURMAP                  members=1
IFCMATERIALDEFINITIONREPRESENTATION  members=4  follow=3
IFCPRESENTATIONLAYERASSIGNMENT       members=3
IFCPRESENTATIONLAYERWITHSTYLE        members=3  follow=8

# A piece that's placed on a grid only names two axes, and it's the grid that says where they are.
# They're from two of its three rows, so at least one is a U axis or a V axis.
IFCGRID                              members=8,9  follow=10  ends=any
