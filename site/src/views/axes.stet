import ../display/figures
import ../display/plot { Plot }

// A chart's horizontal rules, with their values.
pub view ValueAxis(area: Plot) {
  <g class="value-axis">
    for i, value in area.ticks() key i {
      y = area.y(value)
      <line class="rule" class.zero={value == 0.0} x1={plot.left} x2={plot.right} y1={y} y2={y}/>
      <text class="tick value-tick" x={plot.left - 8.0} y={y}>
        {figures.tick(value, area.step())}
      </text>
    }
  </g>
}

pub view PeriodTick(area: Plot, period: Int, label: Str) {
  <text class="tick period-tick" x={area.x(F64(period))} y={plot.height - 6.0}>{label}</text>
}
