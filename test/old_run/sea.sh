# It keeps its rain.
volume=1000
while read tag verb time last inputs; do
  out= state="$MONSOON_FOLDER/$last/state"
  if [ $verb = save ]; then echo $volume > "$state"; fi
  if [ $verb = restore ]; then read volume < "$state"; fi
  if [ $verb = step ]; then eval "$inputs"; volume=$((volume + rain)); fi
  echo "$tag ok volume=$volume"
done < "$MONSOON_REQUESTS" > "$MONSOON_REPLIES"
