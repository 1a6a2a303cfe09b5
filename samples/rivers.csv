page,left,top,width,height,text
41,135,30,38.7,9,Geography
41,175.9,30,15.5,9,201:
41,193.7,30,25.7,9,Course
41,221.7,30,25.7,9,Reader
41,72,62,51.3,30,Why
41,130.8,62,79.8,30,Rivers
41,218.1,62,88.5,30,Wander
41,185.8,114,3.4,7.2,1
41,40,115,12.5,11,No
41,58.1,115,19.8,11,river
41,83.4,115,18.9,11,runs
41,107.8,115,33.4,11,straight
41,146.8,115,11.4,11,for
41,163.8,115,22,11,long.
41,194.7,115,7.3,11,A
41,218,115,41.2,14,Cutting
41,262.7,115,17.4,14,the
41,283.5,115,34.7,14,corner
41,40,128.8,25.1,11,fallen
41,68.6,128.8,16.7,11,tree
41,88.8,128.8,8.4,11,or
41,100.6,128.8,5.3,11,a
41,109.3,128.8,16.7,11,soft
41,129.5,128.8,24.2,11,patch
41,157.2,128.8,8.4,11,of
41,169,128.8,21.1,11,bank
41,193.6,128.8,8.4,11,is
41,218,142.3,7.3,11,A
41,231.9,142.3,21.1,11,bend
41,259.7,142.3,29.5,11,cannot
41,295.8,142.3,21.9,11,grow
41,324.3,142.3,33.4,11,forever.
41,364.4,142.3,15.6,11,Its
41,40,142.5,31.7,11,enough
41,77.6,142.5,8.4,11,to
41,91.9,142.5,21.1,11,push
41,118.9,142.5,13.6,11,the
41,138.4,142.5,30.4,11,current
41,174.7,142.5,27.3,11,"aside,"
41,218,156.1,21.1,11,neck
41,244.9,156.1,35.5,11,narrows
41,286.2,156.1,19.8,11,until
41,311.7,156.1,5.3,11,a
41,322.8,156.1,22,11,flood
41,350.5,156.1,29.5,11,breaks
41,40,156.2,15.8,11,and
41,61.8,156.2,21.1,11,once
41,88.9,156.2,13.6,11,the
41,108.5,156.2,25,11,water
41,139.5,156.2,15.8,11,has
41,161.3,156.2,26.4,11,begun
41,193.6,156.2,8.4,11,to
41,218,169.8,35.6,11,"through,"
41,261.5,169.8,15.8,11,and
41,285.2,169.8,13.6,11,the
41,306.7,169.8,19.8,11,river
41,334.3,169.8,24.2,11,takes
41,366.4,169.8,13.6,11,the
41,40,170,27.2,11,swing
41,69.9,170,6.2,11,it
41,78.8,170,26.4,11,keeps
41,108,170,10.6,11,on
41,121.3,170,43.9,11,swinging.
41,218,183.6,33.4,11,"shorter,"
41,260.6,183.6,32.6,11,steeper
41,302.2,183.6,21.9,11,way.
41,333.3,183.6,16.5,11,Silt
41,358.9,183.6,21.1,11,soon
41,40,191.4,17.8,11,The
41,62.1,191.4,30.4,11,fastest
41,96.8,191.4,25,11,water
41,126.1,191.4,21.1,11,hugs
41,151.5,191.4,13.6,11,the
41,169.4,191.4,32.6,11,outside
41,218,197.3,24.2,11,seals
41,248.9,197.3,18.9,11,both
41,274.5,197.3,21.1,11,ends
41,302.3,197.3,8.4,11,of
41,317.3,197.3,13.6,11,the
41,337.7,197.3,13.6,11,old
41,358,197.3,22,11,"loop,"
41,40,205.2,8.4,11,of
41,52,205.2,21.1,11,each
41,76.8,205.2,24.2,11,"bend,"
41,104.7,205.2,27.2,11,where
41,135.5,205.2,6.2,11,it
41,145.4,205.2,18.9,11,cuts
41,168,205.2,16.7,11,into
41,188.4,205.2,13.6,11,the
41,218,211.1,27.2,11,which
41,251.4,211.1,8.4,11,is
41,265.9,211.1,14.5,11,left
41,286.6,211.1,29.5,11,behind
41,322.3,211.1,10.6,11,as
41,339,211.1,5.3,11,a
41,350.5,211.1,29.5,11,curved
41,40,218.9,24.2,11,bank.
41,73.3,218.9,12.5,11,On
41,95,218.9,13.6,11,the
41,117.8,218.9,27.3,11,inside
41,154.2,218.9,13.6,11,the
41,177,218.9,25,11,water
41,240,223.8,3.4,7.2,2
41,218,224.8,22,11,lake.
41,40,232.7,30.2,11,"slows,"
41,75.9,232.7,15.8,11,and
41,97.4,232.7,24.2,11,drops
41,127.3,232.7,13.6,11,the
41,146.6,232.7,21.1,11,sand
41,173.4,232.7,16.7,11,that
41,195.8,232.7,6.2,11,it
41,218,246.2,23.1,11,Such
41,246.7,246.2,24.2,11,lakes
41,276.6,246.2,12.3,11,fill
41,294.6,246.2,30.2,11,slowly
41,330.5,246.2,19.7,11,with
41,355.8,246.2,24.2,11,reeds
41,40,246.4,18.8,11,was
41,63.1,246.4,38.7,11,carrying.
41,106.1,246.4,12.5,11,So
41,123,246.4,15.8,11,one
41,143.1,246.4,21.1,11,bank
41,168.6,246.4,33.4,11,retreats
41,218,260,15.8,11,and
41,238.8,260,21.9,11,mud.
41,265.8,260,42.9,11,Centuries
41,313.7,260,19.8,11,later
41,338.5,260,18.9,11,they
41,362.4,260,17.6,11,still
41,40,260.2,25,11,while
41,70.3,260.2,13.6,11,the
41,89.2,260.2,22,11,other
41,116.6,260.2,45.3,11,"advances,"
41,167.2,260.2,15.8,11,and
41,188.4,260.2,13.6,11,the
41,218,273.8,24.1,11,show
41,245.5,273.8,19.7,11,from
41,268.6,273.8,13.6,11,the
41,285.7,273.8,11.4,11,air
41,300.6,273.8,10.6,11,as
41,314.5,273.8,18.9,11,dark
41,336.9,273.8,43.1,11,crescents
41,40,273.9,21.1,11,bend
41,67.4,273.9,29.5,11,creeps
41,103.2,273.9,43,11,sideways
41,152.6,273.9,29.5,11,across
41,188.4,273.9,13.6,11,the
41,218,287.5,8.4,11,in
41,232,287.5,13.6,11,the
41,251.4,287.5,28.2,11,"fields,"
41,285.2,287.5,21.1,11,each
41,312,287.5,15.8,11,one
41,333.5,287.5,35.5,11,marking
41,374.7,287.5,5.3,11,a
41,40,287.7,27.3,11,valley
41,70,287.7,22.9,11,floor.
41,218,301.2,24.2,11,place
41,244.9,301.2,27.2,11,where
41,274.9,301.2,13.6,11,the
41,291.3,301.2,19.8,11,river
41,313.8,301.2,21.1,11,used
41,337.7,301.2,8.4,11,to
41,348.8,301.2,13.6,11,be.
41,40,309.1,7.3,11,A
41,54,309.1,28,11,farmer
41,88.8,309.1,10.6,11,on
41,106.2,309.1,13.6,11,the
41,126.6,309.1,22,11,outer
41,155.3,309.1,21.1,11,bank
41,183.2,309.1,18.8,11,may
41,218,322.7,15.6,11,Old
41,239.9,322.7,24.1,11,maps
41,270.3,322.7,14.5,11,tell
41,291.1,322.7,13.6,11,the
41,311,322.7,24.1,11,same
41,341.4,322.7,25.1,11,story.
41,372.7,322.7,7.3,11,A
41,40,322.9,18.9,11,lose
41,62.5,322.9,5.3,11,a
41,71.5,322.9,19.8,11,strip
41,94.9,322.9,8.4,11,of
41,106.9,322.9,32.6,11,pasture
41,143,322.9,24.2,11,every
41,170.9,322.9,31.1,11,winter.
41,218,336.4,27.3,11,parish
41,250.6,336.4,40,11,boundary
41,295.9,336.4,16.7,11,that
41,317.9,336.4,24.2,11,loops
41,347.4,336.4,32.6,11,through
41,40,336.6,15.6,11,Her
41,58.9,336.6,37.8,11,neighbor
41,100,336.6,29.5,11,across
41,132.7,336.6,13.6,11,the
41,149.6,336.6,25,11,water
41,177.8,336.6,24.2,11,gains
41,218,350.2,13.6,11,dry
41,235.9,350.2,18.9,11,land
41,259.2,350.2,18.8,11,was
41,282.3,350.2,37.8,11,probably
41,324.4,350.2,27.2,11,drawn
41,355.9,350.2,24.1,11,down
41,40,350.4,5.3,11,a
41,52.7,350.4,29.5,11,"beach,"
41,89.5,350.4,15.8,11,and
41,112.7,350.4,8.4,11,in
41,128.5,350.4,5.3,11,a
41,141.1,350.4,16.6,11,few
41,165.1,350.4,24.2,11,years
41,196.7,350.4,5.3,11,a
41,218,363.9,13.6,11,the
41,234.4,363.9,30.2,11,middle
41,267.4,363.9,8.4,11,of
41,278.5,363.9,5.3,11,a
41,286.5,363.9,33.3,11,stream.
41,40,364.1,30.4,11,thicket
41,73.1,364.1,8.4,11,of
41,84.2,364.1,39.4,11,willows.
41,40,449,2.7,5.5,1
41,218,449,2.7,5.5,2
41,44.8,450,27.4,8.5,Straight
41,74.3,450,26.9,8.5,reaches
41,103.3,450,10.5,8.5,are
41,115.9,450,25.1,8.5,seldom
41,143.1,450,16.9,8.5,more
41,162.2,450,14.6,8.5,than
41,178.9,450,10.5,8.5,ten
41,222.8,450,16.2,8.5,This
41,241.1,450,6.5,8.5,is
41,249.6,450,21.1,8.5,called
41,272.8,450,8.2,8.5,an
41,283.1,450,22.7,8.5,oxbow
41,307.9,450,17,8.5,"lake,"
41,327.1,450,6.5,8.5,or
41,335.7,450,6.5,8.5,in
41,344.2,450,31.5,8.5,Australia
41,40,460.6,19.3,8.5,times
41,61.4,460.6,8.2,8.5,as
41,71.7,460.6,14.6,8.5,long
41,88.4,460.6,8.2,8.5,as
41,98.7,460.6,10.5,8.5,the
41,111.4,460.6,26.9,8.5,channel
41,140.4,460.6,6.5,8.5,is
41,149,460.6,19.3,8.5,wide.
41,218,460.6,4.1,8.5,a
41,224.2,460.6,34,8.5,billabong.
41,202,500,8.6,9,41
42,135,30,38.7,9,Geography
42,175.9,30,15.5,9,201:
42,193.7,30,25.7,9,Course
42,221.7,30,25.7,9,Reader
42,40,62,58.7,14,Measuring
42,102.2,62,6.7,14,a
42,112.4,62,26.9,14,bend
42,40,89.3,12.5,11,To
42,57.7,89.3,15.8,11,say
42,78.7,89.3,18.8,11,how
42,102.7,89.3,24.1,11,much
42,132,89.3,5.3,11,a
42,142.5,89.3,19.8,11,river
42,167.4,89.3,40.8,11,"wanders,"
42,213.4,89.3,13.6,11,lay
42,232.3,89.3,5.3,11,a
42,242.7,89.3,27.3,11,thread
42,290,92,17.8,11,Key
42,310.6,92,25,11,terms
42,40,103,24.2,11,along
42,68.8,103,11.4,11,its
42,84.8,103,29.5,11,course
42,118.8,103,10.6,11,on
42,133.9,103,5.3,11,a
42,143.7,103,21.9,11,"map,"
42,170.2,103,15.8,11,and
42,190.6,103,18.9,11,then
42,214.1,103,37.7,11,measure
42,256.4,103,13.6,11,the
42,290,113.5,33.4,9,Meander:
42,325.6,113.5,13,9,one
42,340.8,113.5,11.9,9,full
42,355,113.5,17.3,9,bend
42,40,116.8,33.4,11,straight
42,79.1,116.8,16.7,11,line
42,101.5,116.8,37.7,11,between
42,144.9,116.8,13.6,11,the
42,164.2,116.8,24.1,11,same
42,193.9,116.8,16.6,11,two
42,216.2,116.8,30.4,11,points.
42,252.2,116.8,17.8,11,The
42,290,124.7,6.8,9,of
42,299.1,124.7,4.3,9,a
42,305.7,124.7,18.7,9,river.
42,40,130.6,17.6,11,first
42,60.4,130.6,27.3,11,length
42,90.5,130.6,32.6,11,divided
42,125.9,130.6,10.6,11,by
42,139.3,130.6,13.6,11,the
42,155.8,130.6,31.7,11,second
42,190.3,130.6,8.4,11,is
42,201.4,130.6,13.6,11,the
42,217.9,130.6,40.9,11,sinuosity
42,261.6,130.6,8.4,11,of
42,290,142.2,19.6,9,Point
42,311.9,142.2,13.7,9,bar:
42,327.8,142.2,11.2,9,the
42,341.2,142.2,17.3,9,sand
42,360.7,142.2,13.7,9,that
42,40,144.3,16.7,11,that
42,59.5,144.3,27.3,11,reach.
42,290,153.5,22.3,9,builds
42,314.6,153.5,8.6,9,up
42,325.5,153.5,22.3,9,inside
42,350,153.5,4.3,9,a
42,356.6,153.5,19.8,9,bend.
42,40,165.8,7.3,11,A
42,51.4,165.8,24.2,11,canal
42,79.8,165.8,29.5,11,scores
42,113.4,165.8,8.4,11,1.
42,126,165.8,7.3,11,A
42,137.4,165.8,40.8,11,mountain
42,182.4,165.8,33.3,11,"stream,"
42,219.9,165.8,37.6,11,hemmed
42,261.6,165.8,8.4,11,in
42,290,171.1,25.7,9,Reach:
42,318,171.1,13,9,any
42,333.2,171.1,24.8,9,stretch
42,360.3,171.1,6.8,9,of
42,369.4,171.1,4.3,9,a
42,40,179.5,10.6,11,by
42,53.9,179.5,22,11,"rock,"
42,79.2,179.5,18.8,11,may
42,101.4,179.5,24.2,11,score
42,128.9,179.5,16.7,11,1.2.
42,148.9,179.5,7.3,11,A
42,159.5,179.5,35.5,11,lowland
42,198.4,179.5,19.8,11,river
42,221.5,179.5,16.7,11,that
42,241.6,179.5,8.4,11,is
42,253.3,179.5,16.7,11,free
42,290,182.3,18.7,9,river.
42,40,193.2,8.4,11,to
42,54,193.2,24.1,11,move
42,83.6,193.2,22,11,often
42,111.2,193.2,29.5,11,scores
42,146.3,193.2,5.3,11,2
42,157.2,193.2,8.4,11,or
42,171.2,193.2,25,11,"more,"
42,201.7,193.2,10.6,11,so
42,217.9,193.2,16.7,11,that
42,240.2,193.2,5.3,11,a
42,251.1,193.2,18.9,11,boat
42,40,207,30.4,11,travels
42,73.1,207,25,11,twice
42,100.8,207,10.6,11,as
42,114.1,207,11.4,11,far
42,128.3,207,10.6,11,as
42,141.6,207,5.3,11,a
42,149.7,207,25,11,crow.
42,40,228.4,26.2,11,Large
42,70,228.4,25.1,11,rivers
42,99,228.4,15.8,11,and
42,118.7,228.4,25,11,small
42,147.5,228.4,21.1,11,ones
42,172.5,228.4,24.1,11,make
42,200.5,228.4,24.1,11,much
42,228.4,228.4,13.6,11,the
42,245.9,228.4,24.1,11,same
42,40,242.2,34.8,11,shapes.
42,82.3,242.2,33.3,11,Without
42,123.1,242.2,5.3,11,a
42,136,242.2,27.3,11,"scale,"
42,170.8,242.2,6.2,11,it
42,184.4,242.2,8.4,11,is
42,200.3,242.2,18.9,11,hard
42,226.8,242.2,8.4,11,to
42,242.7,242.2,14.5,11,tell
42,264.7,242.2,5.3,11,a
42,40,255.9,48.4,11,photograph
42,92,255.9,8.4,11,of
42,103.9,255.9,5.3,11,a
42,112.7,255.9,22,11,great
42,138.3,255.9,19.8,11,river
42,161.6,255.9,19.7,11,from
42,184.9,255.9,15.8,11,one
42,204.3,255.9,8.4,11,of
42,216.2,255.9,5.3,11,a
42,225,255.9,24.2,11,brook
42,252.8,255.9,8.4,11,in
42,264.7,255.9,5.3,11,a
42,40,269.7,40.7,11,"meadow,"
42,84.4,269.7,37,11,because
42,125.1,269.7,13.6,11,the
42,142.5,269.7,26.4,11,bends
42,172.6,269.7,21.9,11,grow
42,198.2,269.7,8.4,11,in
42,210.3,269.7,18.9,11,step
42,232.9,269.7,19.7,11,with
42,256.4,269.7,13.6,11,the
42,40,283.4,25,11,width
42,67.7,283.4,8.4,11,of
42,78.8,283.4,13.6,11,the
42,95.2,283.4,37.8,11,channel.
42,40,304.9,45.1,11,Engineers
42,89.5,304.9,21.1,11,once
42,115.1,304.9,54.6,11,straightened
42,174,304.9,25.1,11,rivers
42,203.5,304.9,8.4,11,to
42,216.3,304.9,22,11,hurry
42,242.7,304.9,27.3,11,floods
42,40,318.6,27.2,11,away.
42,70.8,318.6,17.8,11,The
42,92.2,318.6,25,11,water
42,120.8,318.6,13.6,11,did
42,138.1,318.6,24.1,11,move
42,165.8,318.6,28.2,11,"faster,"
42,197.5,318.6,13.6,11,but
42,214.8,318.6,6.2,11,it
42,224.6,318.6,30.4,11,arrived
42,258.6,318.6,11.4,11,all
42,40,332.4,8.4,11,at
42,51.8,332.4,21.1,11,once
42,76.4,332.4,8.4,11,in
42,88.2,332.4,13.6,11,the
42,105.3,332.4,18.9,11,next
42,127.6,332.4,21.9,11,town
42,153,332.4,57.4,11,"downstream,"
42,213.8,332.4,15.8,11,and
42,233.1,332.4,13.6,11,the
42,250.2,332.4,19.8,11,river
42,40,346.1,26.4,11,began
42,69.2,346.1,8.4,11,at
42,80.3,346.1,21.1,11,once
42,104.1,346.1,8.4,11,to
42,115.2,346.1,30.4,11,rebuild
42,148.3,346.1,11.4,11,its
42,162.5,346.1,29.5,11,bends.
42,202,500,8.6,9,42
43,135,30,38.7,9,Geography
43,175.9,30,15.5,9,201:
43,193.7,30,25.7,9,Course
43,221.7,30,25.7,9,Reader
43,40,62,37.2,14,Giving
43,80.7,62,7.8,14,it
43,92.1,62,27.9,14,room
43,218,62,7.3,11,A
43,229,62,35.5,11,winding
43,268.2,62,19.8,11,river
43,291.8,62,8.4,11,is
43,303.8,62,18.9,11,also
43,326.5,62,5.3,11,a
43,335.5,62,21.9,11,slow
43,361.1,62,18.9,11,one.
43,218,75.8,10.3,11,It
43,232.8,75.8,24.2,11,holds
43,261.6,75.8,25,11,water
43,291,75.8,21.1,11,back
43,316.7,75.8,8.4,11,in
43,329.5,75.8,16.6,11,wet
43,350.6,75.8,29.4,11,weeks
43,40,89.3,28.4,11,Today
43,72.4,89.3,24.1,11,many
43,100.6,89.3,54.6,11,straightened
43,159.2,89.3,25.1,11,rivers
43,188.4,89.3,13.6,11,are
43,218,89.5,15.8,11,and
43,238.4,89.5,24.2,11,gives
43,267.1,89.5,6.2,11,it
43,277.9,89.5,10.6,11,up
43,293,89.5,8.4,11,in
43,305.9,89.5,13.6,11,dry
43,324.1,89.5,24.2,11,"ones,"
43,352.8,89.5,27.2,11,which
43,40,103,24.2,11,being
43,72.7,103,35.5,11,allowed
43,116.8,103,8.4,11,to
43,133.7,103,32.5,11,wander
43,174.7,103,27.3,11,again.
43,218,103.2,24.2,11,helps
43,244.9,103.2,13.6,11,the
43,261.3,103.2,27.2,11,towns
43,291.3,103.2,30.2,11,below.
43,40,116.8,34.5,11,Diggers
43,81.6,116.8,29.5,11,reopen
43,118,116.8,13.6,11,the
43,138.7,116.8,13.6,11,old
43,159.3,116.8,27.3,11,"loops,"
43,193.6,116.8,8.4,11,or
43,218,124.7,29.3,11,Before
43,250.6,124.7,13.6,11,the
43,267.5,124.7,38.6,11,"seminar,"
43,309.4,124.7,16.7,11,find
43,329.4,124.7,5.3,11,a
43,338,124.7,19.8,11,river
43,361.1,124.7,18.9,11,near
43,40,130.6,30.2,11,simply
43,76,130.6,18.9,11,take
43,100.7,130.6,24.1,11,away
43,130.6,130.6,13.6,11,the
43,150,130.6,29.5,11,stones
43,185.3,130.6,16.7,11,that
43,218,138.4,18.9,11,your
43,241.2,138.4,24.1,11,home
43,269.6,138.4,10.6,11,on
43,284.4,138.4,5.3,11,a
43,293.9,138.4,21.9,11,"map,"
43,320.1,138.4,15.8,11,and
43,340.2,138.4,21.9,11,work
43,366.4,138.4,13.6,11,out
43,40,144.3,18.9,11,held
43,62.3,144.3,13.6,11,the
43,79.3,144.3,29.5,11,"banks,"
43,112.1,144.3,15.8,11,and
43,131.3,144.3,11.4,11,let
43,146.1,144.3,13.6,11,the
43,163.1,144.3,18.9,11,next
43,185.4,144.3,16.6,11,few
43,218,152.2,11.4,11,its
43,232.2,152.2,44,11,sinuosity.
43,40,158.1,27.3,11,floods
43,70,158.1,10.6,11,do
43,83.3,158.1,13.6,11,the
43,99.7,158.1,25,11,work.
43,40,179.5,17.8,11,The
43,64,179.5,30.4,11,results
43,100.5,179.5,15.8,11,can
43,122.5,179.5,10.6,11,be
43,139.3,179.5,27.3,11,quick.
43,172.7,179.5,29.3,11,Gravel
43,40,193.2,18.9,11,bars
43,62.7,193.2,29.5,11,appear
43,95.9,193.2,28.1,11,within
43,127.8,193.2,5.3,11,a
43,136.8,193.2,22,11,"year,"
43,162.6,193.2,15.8,11,and
43,182.2,193.2,19.8,11,trout
43,40,207,25.1,11,return
43,67.8,207,8.4,11,to
43,78.9,207,29.4,11,spawn
43,111.1,207,8.4,11,in
43,122.2,207,30.2,11,them.*
43,40,450,4.1,8.5,*
43,46.2,450,28.4,8.5,Insects
43,76.7,450,18.6,8.5,come
43,97.5,450,16.3,8.5,back
43,115.9,450,22.8,8.5,sooner
43,140.8,450,16,8.5,still.
43,202,500,8.6,9,43
