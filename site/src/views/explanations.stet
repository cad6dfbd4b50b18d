// What the logbook says about each effect.
import ../rules/effects { Effect }

// `hint` says how to catch it, `gist` is said as she does, and `why` goes in the logbook.
pub data Explanation { title: Text, hint: Text, gist: Text, why: Text }

pub fn explain(effect: Effect) -> Explanation {
  match effect {
    :blueshift => Explanation {
      title: "Blueshift",
      hint: "Hold ↑ or slide the pace up, and watch the red bakery sign.",
      gist: "Colors ahead slide toward blue.",
      why: "You're walking into the light's waves, so their crests reach you more often. Red turns green and then blue, and infrared that you couldn't see before takes its place. This is the Doppler effect.",
    }
    :crowding => Explanation {
      title: "The crowded view",
      hint: "Go faster than 55% of light speed.",
      gist: "The town seems to back away as you speed up.",
      why: "Rain that falls straight down hits a runner from the front, and light does the same. Everything shifts toward the point that you're heading for, so it looks smaller and farther off. This is called aberration.",
    }
    :racing_clock => Explanation {
      title: "The racing clock",
      hint: "Head for a clock at 75% of light speed or more.",
      gist: "The clock ahead runs fast.",
      why: "The street between you and the clock is full of ticks that are still on their way. You walk through them, and so meet more than one a second. It's the same factor that turns the colors blue.",
    }
    :bending => Explanation {
      title: "Bent streets",
      hint: "Pass 85%, and watch the lampposts.",
      gist: "Straight edges curve around you.",
      why: "Aberration draws the sides of your view inward more than its middle. A straight edge that crosses your path is pulled by different amounts along its length, so posts bow and paving curls into rings.",
    }
    :old_light => Explanation {
      title: "Clocks that disagree",
      hint: "Stop where you can see a near clock and a far one.",
      gist: "The farther a clock is, the earlier it reads.",
      why: "Every clock in town is right. But each shows you the moment that its light left it, and light here needs a second for every four meters. To look down the street is to look into the past.",
    }
    :redshift => Explanation {
      title: "Redshift",
      hint: "Look back while you're going faster than 40%.",
      gist: "The town behind you is red, dim and huge.",
      why: "Light from behind has to chase you, so its crests arrive less often and its colors sink toward red. The view there is spread out as much as the view ahead is squeezed, like looking through a telescope.",
    }
    :crawling_clock => Explanation {
      title: "The crawling clock",
      hint: "Look back at a clock while you leave it at 65% or more.",
      gist: "The clock behind you runs slow.",
      why: "Each tick has farther to come than the last, so they reach you slowly. None is lost. Stop, and they come at the usual rate again. However fast you go, you'll never see the hands turn backward.",
    }
    :slow_watch => Explanation {
      title: "The slow watch",
      hint: "Keep up your speed until your watch is ten seconds behind.",
      gist: "You've lived ten seconds less than the town has.",
      why: "This one is no trick of the light. Less time passes for you while you move: half as much at 87% of light speed, and a seventh at 99%. Stopping won't win it back. This is time dilation.",
    }
    :lantern_wave => Explanation {
      title: "The wave of lanterns",
      hint: "Stand by the lanterns in the square, and wait for them to change.",
      gist: "They all change at once, but you don't see it so.",
      why: "Every lantern changes color at the same moment of town time. The news reaches you from the nearest first, so a wave seems to run away from you, wherever you stand.",
    }
    :bent_wheel => Explanation {
      title: "The crooked wheel",
      hint: "Stand near the big wheel, and look at its spokes.",
      gist: "Its spokes are really straight.",
      why: "The rim moves at 70% of light speed. You see the far parts of the wheel as they were seconds before the near parts, so the spokes curve, and the cabins bunch up where they're moving away from you.",
    }
    :turned_tram => Explanation {
      title: "The turned tram",
      hint: "Stand on the Quay, facing the water, as a tram goes by.",
      gist: "You can see its back before it has passed.",
      why: "At 80% of light speed a tram is only three fifths of its length, and it gets out of the way of light from its own back end. So it looks turned rather than squashed. This is Terrell rotation.",
    }
    :seeing_behind => Explanation {
      title: "Eyes in the back of your head",
      hint: "Go faster still, and watch the edges of your view.",
      gist: "You've already passed what's at the edges.",
      why: "You're so fast that you run into light which set out from behind you, and it meets you from the front. The houses at the edges of the picture are at your back.",
    }
    :headlight => Explanation {
      title: "The headlight",
      hint: "Reach 96% on a long, straight street.",
      gist: "Half the sky fits in one bright spot.",
      why: "Nearly all the light now comes from straight ahead, with its waves packed tight. The real glare would be thousands of times as bright as daylight here, and has been turned down for you.",
    }
    :speed_limit => Explanation {
      title: "The speed limit",
      hint: "Go flat out, all the way to 99%.",
      gist: "Light still passes you at its full speed.",
      why: "Each push gains less speed than the last, and no number of them would reach 100%. You cover 28 meters in a second of your watch, but seven seconds pass in town, so light still gets there first.",
    }
  }
}
